.fraction, .slider-row {
  display: flex;
  flex-direction: row;
  align-items: center;
  gap: 0.5rem;
}

.fraction { color: var(--muted-foreground) }

.fraction :global(input) {
  width: 8.5rem;
  color: var(--foreground);
  text-align: center;
}

/* The focus only rests here, and a box round it would look like a second field. */
#degrees { outline: none }

/* Advice takes the story's place, so that nothing moves out from under a click when it appears. */
.panel { position: relative }
.panel:has(.advice) #story { visibility: hidden }

.advice {
  position: absolute;
  grid-row: 4;
  top: 0;
}
