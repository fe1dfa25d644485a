.groups :global([role="tablist"]) { gap: 0; margin: 0; }
.groups :global([role="tabpanel"]) { padding: 0; margin: 0; }

/* Where five marked groups have no room side by side, each one's check goes under its letter. */
.groups :global([role="tab"]) {
  flex: 1;
  flex-wrap: wrap;
  place-content: center;
  gap: 0 0.4rem;
  padding-inline: 0;
}

.letter {
  display: grid;
  place-items: center;
  width: 1.5rem;
  height: 1.5rem;
  border: 1px dashed #4a5784;
  border-radius: 50%;
  font-weight: 600;
}

.letter.used { border: 0; background: oklch(0.8 0.15 var(--hue)); color: #0b1020; }
.size { font-variant-numeric: tabular-nums; }

.details { display: grid; gap: 0.7rem; padding-top: 0.75rem; }
.actions { display: flex; flex-wrap: wrap; gap: 0.4rem; }

.done { color: #9be8bd; }
.answer { color: var(--muted-foreground); font-size: 0.87rem; }
.answer b { color: var(--primary); font-weight: 500; }
