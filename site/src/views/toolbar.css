/* The tools sit over the ground, in the sky's bottom corner. */
.toolbar {
  grid-area: stage;
  place-self: end start;
  z-index: 1;
  display: grid;
  gap: 0.5rem;
  margin: 0.75rem 1.1rem;
}

.tools { display: grid; gap: 3px; }
.tools button { justify-content: start; }
.history { display: grid; grid-template-columns: 1fr 1fr; gap: 3px; }
.history button { width: auto; }

@media (width < 56rem) {
  .toolbar { grid-area: toolbar; place-self: auto; grid-template-columns: 1fr auto; margin: 0.6rem 0.8rem 0; }
  .tools { grid-auto-flow: column; }
  .tools button { justify-content: center; padding-inline: 0.4rem; }
  .history button { width: 2.4rem; }
}

/* A small phone has room for the tools' names, but not for their icons too. */
@media (width < 22.5rem) {
  .tools :global(svg) { display: none; }
}
