.introduction { display: grid; gap: 1rem; }
.introduction .lead { font: 1.15rem / 1.45 var(--font-heading); }

ol { display: grid; gap: 0.7rem; margin: 0; padding-left: 1.3rem; color: #b4bfe0; }
li { margin: 0; }
li b, li::marker { color: var(--primary); font-weight: 600; }

svg { width: 100%; max-width: 26rem; border-radius: 8px; background: var(--card); }
g { stroke: oklch(0.8 0.15 var(--hue)); stroke-linecap: round; }
circle { fill: var(--card); stroke-width: 1.5; }
text { fill: #b4bfe0; stroke: none; font: italic 14px var(--font-heading); }
.track { stroke-dasharray: 2 4; opacity: 0.7; }
.streak { stroke-width: 3; }

/* Its height is fixed, so that what's below stays put as the words change. */
.coach {
  min-height: 3lh;
  padding-left: 0.7rem;
  border-left: 2px solid var(--primary);
  align-content: center;
  color: #d5dcf3;
}
