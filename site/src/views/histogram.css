figure { margin: 0; }
figcaption { margin: 0 0 0.2rem; color: var(--muted-foreground); font-size: 0.85rem; }
.bars { display: grid; grid-template-columns: repeat(8, 1fr); gap: 3px; }

.hour {
  display: flex;
  flex-direction: column;
  align-items: center;
  justify-content: end;
  gap: 0;
  height: 5.2rem;
  padding: 0.15rem 0.3rem;
  border-radius: 6px;
  font-size: 0.8rem;

  small { color: var(--muted-foreground); font-size: 0.75rem; }
}

.bar {
  width: 100%;
  height: calc(1px + 2.4rem * var(--share));
  border-radius: 2px 2px 0 0;
  background: oklch(0.8 0.15 var(--hue));
}

button.hour { width: auto; box-shadow: inset 0 0 0 1px var(--border); }
button.hour:hover { background: var(--card); }
.hour.chosen { background: #33291d; box-shadow: inset 0 0 0 1px var(--primary); }
.hour.chosen small { color: var(--primary); }
.blank .bar { background: #4a5784; }

.cloudy .hour { height: 6.3rem; }
.share { min-height: 1lh; color: #d5dcf3; font-size: 0.75rem; }
