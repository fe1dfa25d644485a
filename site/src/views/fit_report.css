.fit {
  display: grid;
  grid-template-columns: auto 1fr;
  gap: 0.55rem;
  padding: 0.55rem 0.7rem;
  border-radius: 8px;
  background: var(--card);

  :global(svg) { margin-top: 0.2rem; }
  strong { font-weight: 600; }
  p { color: #b4bfe0; font-size: 0.87rem; }
}

.fit-firm { color: #9be8bd; }
.fit-parallel, .fit-scattered { background: #33201c; color: #ffab85; }
