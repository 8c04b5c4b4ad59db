#steps {
  position: relative;
  display: flex;
  flex-wrap: wrap;
  align-items: center;
  gap: 0.2rem 0.6rem;
  margin-top: 0.3rem;
  font-size: 0.85rem;

  /* The focus only rests here, and a box round it would look like a third field. */
  outline: none;
}

form {
  display: flex;
  flex-direction: row;
  align-items: center;
  gap: 0.2rem;
  white-space: nowrap;
}

/* text_field.stet sets --characters, so that a step's field grows with its text. */
form :global(input) {
  width: calc(clamp(5, var(--characters), 9) * 1ch + 0.6rem);
  height: var(--step-field);
  min-height: 0;
  padding: 0;
  color: inherit;
  font-variant-numeric: inherit;
  text-align: center;
}

.large { color: var(--large-step) }
.small { color: var(--small-step) }

/* A long sum takes two lines, which are no taller than the fields. */
.sum {
  flex: 1 1 11rem;
  line-height: 1;
  text-align: right;
}

/* Advice covers the ruler's piano, so that nothing moves out from under a click when it appears. */
.advice {
  position: absolute;
  inset: auto 0 calc(100% + 0.2rem);
  z-index: 1;
  display: grid;
  align-items: center;
  min-height: 2.4rem;
  background: var(--background);
  line-height: 1.2;
}
