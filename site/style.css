@import "stet/look";

@palette { color: #f5b81c; gray: warm }

/* The page's frame, and what its views share. Each view has its own sheet beside it. */

:root {
  --font-heading: "Iowan Old Style", "Palatino Linotype", Palatino, Georgia, serif;
  --soil: #20140a;
  --gold: #ffc933;
  --cream: #fff6dc;
  --large-step: #f0b84a;
  --small-step: #6cc5b0;
  --mode-button: 1.85rem;
  --step-field: 1.7rem;
}

@media (pointer: coarse), (max-width: 56rem), (max-height: 32rem) {
  :root { --mode-button: 2.75rem; --step-field: 2.75rem }
}

.step-large { --step-color: var(--large-step) }
.step-small { --step-color: var(--small-step) }

.page {
  min-height: 100svh;
  padding: 0.8rem max(1.75rem, 50% - 54rem);
  font-variant-numeric: tabular-nums;
}

.masthead {
  display: flex;
  flex-wrap: wrap;
  align-items: center;
  justify-content: space-between;
  gap: 0.75rem 2rem;
  margin-bottom: 0.5rem;
}

.masthead h1 {
  color: var(--gold);
  font-size: 1.7rem;
  font-weight: 500;
}

main {
  display: grid;
  grid-template-columns: minmax(0, 1fr) clamp(27rem, 42%, 42rem);
  align-items: start;
  gap: 1rem 2.5rem;
}

.stage {
  display: grid;
  justify-items: center;
  gap: 0.4rem;
}

.stage > footer {
  display: flex;
  flex-wrap: wrap;
  align-items: center;
  gap: 0.5rem 1rem;
  width: 100%;
}

.controls {
  display: grid;
  grid-template-columns: minmax(0, 1fr);
}

.panel {
  display: grid;
  grid-template-columns: minmax(0, 1fr);
  gap: 0.4rem;
  padding-block: clamp(0.5rem, 8vh - 3.25rem, 2rem);
}

.panel + .panel { border-top: 1px solid var(--border) }

.panel > header {
  display: flex;
  flex-wrap: wrap;
  align-items: center;
  justify-content: space-between;
  gap: 0.25rem 0.75rem;
}

.panel h2 {
  margin: 0;
  font-size: 1.15rem;
  font-weight: 500;
}

.panel h2 b {
  margin-left: 0.25rem;
  color: var(--gold);
  font-weight: inherit;
}

.panel p { margin: 0; font-size: 0.85rem }
.panel p:not(.danger) { color: var(--muted-foreground) }
.panel input[type="range"] { width: 100% }

.choices {
  display: flex;
  flex-wrap: wrap;
  align-items: center;
  gap: 0.3rem;
}

.choice {
  flex: none;
  min-width: 2.1rem;
  min-height: 1.85rem;
  padding: 0 0.55rem;
  border-radius: 1rem;
  font-size: 0.85rem;
}

.choice[aria-pressed="true"] {
  border-color: var(--gold);
  background: var(--gold);
  color: var(--soil);
}

@media (max-width: 56rem) {
  .page { padding-inline: 0.75rem }
  .masthead .ghost { padding-inline: 0.5rem }
  main { grid-template-columns: minmax(0, 1fr) }
}

/* On a phone held sideways, the flower stays at the left while all the rest scrolls beside it. */
@media (min-width: 34rem) and (max-height: 32rem) {
  .page {
    display: grid;
    grid-template-columns: min(100svh - 1rem, 100% - 20rem) minmax(0, 1fr);
    gap: 0.25rem 1rem;
    padding: 0.5rem 0.75rem;
  }

  main, .stage { display: contents }
  .masthead, .stage > footer, .controls { grid-column: 2 }
  .masthead h1 { font-size: 1.35rem }
  .masthead .wide-only { display: none }

  .page .stage > .flower {
    position: sticky;
    top: 0.5rem;
    grid-area: 1 / 1 / span 3;
    width: 100%;
  }
}
