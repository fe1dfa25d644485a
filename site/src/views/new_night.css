fieldset { display: grid; gap: 0.6rem; }
fieldset small { display: block; color: var(--muted-foreground); }
.badge { margin-left: 0.5rem; }
