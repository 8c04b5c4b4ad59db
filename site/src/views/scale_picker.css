/* The heights are fixed, so that nothing below jumps about while the angle turns. */
.counts {
  display: grid;
  grid-auto-flow: column;
  align-items: start;
  height: 2.75rem;
  margin: -3px -3px -0.5rem;
  padding: 3px 3px 0;
  overflow-x: auto;
  scrollbar-width: thin;
}

.counts button {
  min-width: 0;
  margin-right: 3px;
  padding: 0;
}

.in-use { min-height: calc(4.65rem + var(--mode-button) + var(--step-field)) }

.ungrown {
  background: none;
  box-shadow: inset 0 0 0 1px var(--border);
  color: var(--muted-foreground);
}
