svg { display: block; width: 100%; cursor: pointer; }
text { fill: var(--muted-foreground); font-size: 10px; }
line { stroke: var(--border); }

.plot { fill: var(--card); }
.band { fill: rgb(242 184 102 / 0.13); }
.band.whole { fill: none; }

/* A streak that's in a group is hollow. */
circle { fill: oklch(0.8 0.15 var(--hue)); stroke: oklch(0.8 0.15 var(--hue)); stroke-width: 0.8; }
circle.filed { fill: none; }
circle.muted-dot { opacity: 0.25; }
