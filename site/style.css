@import "stet/look";

@palette { color: #f2b866; gray: cool }

:root {
  --font-size: 14px;
  --font-heading: "Iowan Old Style", Palatino, Georgia, serif;
}

/* It's always night here, whatever the device prefers. */
html { background: #0b1020; }

.observatory {
  --background: #0b1020;
  --card: #121a30;
  --popover: #121a30;
  --border: #232d4a;
  --muted-foreground: #9aa7cf;
  background: var(--background);
}

/* The sky takes all the room that the desk leaves. */
.observatory {
  display: grid;
  grid-template:
    "stage masthead" auto
    "stage desk" minmax(0, 1fr)
    "timeline desk" auto
    / minmax(0, 1fr) 25rem;
  height: 100dvh;
}

.masthead {
  grid-area: masthead;
  display: flex;
  align-items: center;
  gap: 0.25rem;
  padding: 1rem 0.75rem 0.75rem 1.25rem;
  border-left: 1px solid var(--border);

  hgroup { flex: 1; }
  h1 { font-size: 1.4rem; font-weight: 500; }
  p { margin: 0; font-size: 0.8rem; }
}

.desk {
  grid-area: desk;
  display: grid;
  align-content: start;
  gap: 1.1rem;
  padding: 0.25rem 1.25rem 1.25rem;
  border-left: 1px solid var(--border);
  overflow-y: auto;

  section > header {
    display: flex;
    align-items: baseline;
    justify-content: space-between;
    min-height: 1.6rem;
  }

  h2 { margin: 0; font-size: 1.1rem; font-weight: 500; }
  p { margin: 0; }
  header p { color: var(--muted-foreground); font-size: 0.85rem; }
}

.observatory button:not(.primary, .ghost, .plain, .link, [role="tab"]) {
  background: #1b2648;

  &:hover:enabled { background: #26345f; }

  &[aria-pressed="true"],
  &[aria-pressed="true"]:hover:enabled {
    box-shadow: inset 0 0 0 1px var(--primary);
    background: #33291d;
    color: var(--primary);
  }
}

/* On a narrow screen everything is in one column, and the page scrolls. */
@media (width < 56rem) {
  .observatory {
    grid-template:
      "masthead" auto
      "stage" min(100vw + 4.5rem, 80dvh)
      "toolbar" auto
      "timeline" auto
      "desk" auto
      / minmax(0, 1fr);
    align-content: start;
    height: auto;
    min-height: 100dvh;
  }

  .masthead { padding: 0.5rem 0.5rem 0.5rem 0.8rem; border: 0; }
  .masthead h1 { font-size: 1.2rem; }
  .desk { justify-self: center; width: min(100%, 34rem); padding: 0.5rem 0.8rem 2rem; border: 0; }
}
