/* The heights are fixed, so that nothing below jumps about while the angle turns. */
.counts {
  display: flex;
  align-items: start;
  gap: 0.2rem;
  height: 2.75rem;
  margin: -3px -3px -0.5rem;
  padding: 3px 3px 0;
  overflow-x: auto;
  scrollbar-width: thin;
}

.chosen { min-height: 5.5rem }

.ungrown {
  border-style: dashed;
  color: var(--muted-foreground);
}

#steps {
  display: flex;
  flex-wrap: wrap;
  gap: 0 0.9rem;
  margin-top: 0.3rem;
}

.large { color: var(--large-step) }
.small { color: var(--small-step) }
.sum { margin-left: auto }
