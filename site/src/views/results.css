.results { display: grid; gap: 0.55rem; }
.score { display: flex; align-items: center; gap: 1rem; }
.figure { white-space: nowrap; }
.figure b { color: var(--primary); font: 3.4rem / 1 var(--font-heading); }
.fell, .hint { color: var(--muted-foreground); font-size: 0.87rem; }

article {
  --color: oklch(0.8 0.15 var(--hue));
  position: relative;
  padding: 0.55rem 0.8rem;
  border-radius: 8px;
  background: var(--card);
}

article.strays { --color: #a9b4d4; }
article:hover { background: #182242; }
article:has([aria-pressed="true"]) { box-shadow: inset 0 0 0 1px var(--color); }

header { display: flex; align-items: center; justify-content: space-between; gap: 0.5rem; }
h3 { margin: 0; color: var(--color); font: italic 1.2rem var(--font-heading); }

/* The name's button covers its whole card. */
h3 button { position: static; }
h3 button::after { content: ""; position: absolute; inset: 0; }

.spark { display: flex; align-items: end; gap: 2px; height: 2rem; }
.spark span { width: 7px; height: calc(1px + 100% * var(--share)); background: var(--color); }

ul { margin: 0.35rem 0 0; padding: 0; list-style: none; font-size: 0.87rem; }
li { display: flex; justify-content: space-between; gap: 0.5rem; margin: 0; }
.points { color: #ffab85; font-variant-numeric: tabular-nums; }
.points.full { color: #9be8bd; }
