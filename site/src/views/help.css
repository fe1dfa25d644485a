.wide { width: 52rem; max-width: calc(100vw - 2rem); }

.help {
  display: grid;
  grid-template-columns: repeat(auto-fit, minmax(min(19rem, 100%), 1fr));
  grid-auto-flow: dense;
  gap: 0.8rem 2.5rem;
  outline: none;
  scroll-margin: 2rem;
}

section { display: grid; gap: 0.8rem; align-content: start; }
h2, h3, p, dd { margin: 0; }
h2, .weather, .friends, button { grid-column: 1 / -1; }
button { justify-self: end; }

.tools { display: grid; grid-template-columns: auto 1fr; align-items: baseline; gap: 0.4rem 1rem; margin: 0; }
.tools dt { color: var(--primary); font-weight: 600; }
.help :global(dl.shortcuts) { margin: 0; font-size: 0.87rem; }
