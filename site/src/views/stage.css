.stage {
  grid-area: stage;
  position: relative;
  overflow: hidden;
  background: #04060d;
}

canvas {
  position: absolute;
  inset: 0;
  width: 100%;
  height: 100%;
}

#sky {
  touch-action: none;
  cursor: crosshair;
  outline-offset: -2px;
}

#sky.tool-aim { cursor: move; }
#sky.tool-none { cursor: default; }

.readout {
  position: absolute;
  top: 0.9rem;
  left: 1.1rem;
  display: grid;
  color: #9aa7cf;
  font-size: 0.85rem;
  pointer-events: none;
  text-shadow: 0 0 6px #04060d;

  strong {
    color: #e8ecfb;
    font: 2rem / 1.15 var(--font-heading);
    font-variant-numeric: lining-nums tabular-nums;
  }
}

.forecast { color: var(--primary); font-size: 1.1em; font-weight: 600; }

.chart-switch {
  position: absolute;
  top: 0.9rem;
  right: 0.75rem;
}

@media (width < 56rem) {
  .readout { top: 0.4rem; left: 0.8rem; font-size: 0.8rem; }
  .readout strong { font-size: 1.4rem; }
  .chart-switch { top: 0.5rem; }
}
