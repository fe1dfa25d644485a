.timeline {
  grid-area: timeline;
  display: flex;
  align-items: center;
  gap: 0.75rem 1.25rem;
  padding: 0.75rem 1.1rem;
  border-top: 1px solid var(--border);
}

.hours { flex: 1; display: grid; gap: 0.2rem; min-width: 0; }
.hours input { width: 100%; height: 1.1rem; min-height: 0; margin: 0; }

ol {
  display: grid;
  grid-template-columns: repeat(8, minmax(0, 1fr));
  gap: 3px;
  margin: 0;
  padding: 0;
  list-style: none;
}

/* Each hour fills from the left as it's exposed. */
li {
  display: grid;
  margin: 0;
  padding: 0.25rem 0.5rem;
  border-radius: 5px;
  background: linear-gradient(to right, #1d2a4f var(--progress), #10172c 0);
  font-variant-numeric: tabular-nums;
  white-space: nowrap;
}

li.next { box-shadow: inset 0 0 0 1px var(--primary); }
time, small { color: #9aa7cf; font-size: 0.75rem; }

/* An hour keeps room for its share, so that the sky stays put when the first is exposed. */
.share { min-height: 1lh; }

button {
  min-width: 13rem;
  height: 2.9rem;
  font-size: 1rem;
}

/* Where the hours are narrow, they drop all but the hour and the catch. */
.hours { container-type: inline-size; }

@container (width < 35rem) {
  li { justify-items: center; padding-inline: 0; }
  .minutes { display: none; }
  .tally { display: grid; justify-items: center; align-content: start; min-height: 2.3rem; line-height: 1.2; }
  .share { display: grid; justify-items: center; min-height: 2lh; line-height: 1.1; }
}

@media (width < 56rem) {
  .timeline { flex-direction: column-reverse; align-items: stretch; gap: 0.6rem; padding: 0.6rem 0.8rem; border: 0; }
}
