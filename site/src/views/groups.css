.groups :global([role="tablist"]) { gap: 0; margin: 0; }
.groups :global([role="tab"]) { flex: 1; justify-content: center; gap: 0.4rem; padding-inline: 0; }
.groups :global([role="tabpanel"]) { padding: 0; margin: 0; }

.letter {
  display: grid;
  place-items: center;
  width: 1.5rem;
  height: 1.5rem;
  border: 1px dashed #4a5784;
  border-radius: 50%;
  font-weight: 600;
}

.letter.used { border: 0; background: oklch(0.8 0.15 var(--hue)); color: #0b1020; }
.size { font-variant-numeric: tabular-nums; }

.details { display: grid; gap: 0.7rem; padding-top: 0.75rem; }
.actions { display: flex; flex-wrap: wrap; gap: 0.4rem; }

.fit {
  display: grid;
  grid-template-columns: auto 1fr;
  gap: 0.55rem;
  padding: 0.55rem 0.7rem;
  border-radius: 8px;
  background: var(--card);

  :global(svg) { margin-top: 0.2rem; }
  strong { font-weight: 600; }
  p { color: #b4bfe0; font-size: 0.87rem; }
}

.fit-firm { color: #9be8bd; }
.fit-parallel, .fit-scattered { background: #33201c; color: #ffab85; }

figure { margin: 0; }
figcaption { margin: 0 0 0.2rem; color: var(--muted-foreground); font-size: 0.85rem; }
.bars { display: grid; grid-template-columns: repeat(8, 1fr); gap: 3px; }

.hour {
  display: flex;
  flex-direction: column;
  align-items: center;
  justify-content: end;
  gap: 0;
  height: 5.2rem;
  padding: 0.15rem 0.3rem;
  border-radius: 6px;
  font-size: 0.8rem;

  small { color: var(--muted-foreground); font-size: 0.75rem; }
}

.bar {
  width: 100%;
  height: calc(1px + 2.4rem * var(--share));
  border-radius: 2px 2px 0 0;
  background: oklch(0.8 0.15 var(--hue));
}
