/* The tools sit over the ground, in the sky's bottom corner. */
.toolbar {
  grid-area: stage;
  place-self: end start;
  z-index: 1;
  display: grid;
  gap: 0.5rem;
  margin: 0.75rem 1.1rem;
}

.tools { display: grid; gap: 3px; }
.tools button { justify-content: start; }
.history { display: grid; grid-template-columns: 1fr 1fr; gap: 3px; }
.history button { width: auto; }
