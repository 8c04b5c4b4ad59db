.modes {
  display: flex;
  flex-wrap: wrap;
  align-items: center;
  gap: 0.3rem;
  margin-bottom: 0.5rem;
}

.modes .choice {
  min-width: var(--mode-button);
  min-height: var(--mode-button);
  border-radius: 2rem;
  touch-action: manipulation;
}

/* This fits "Mode 399 of 399", so that Next stays under the pointer. */
#mode { width: 9.5rem }

/* The list fills its popover, so that it hears Escape wherever that was clicked. */
.modes :global(.mode-list) { padding: 0 }

.options {
  display: grid;
  grid-template-columns: repeat(5, 1fr);
  gap: 0.3rem;
  max-height: min(17rem, 40svh);
  padding: 0.6rem;
  overflow-y: auto;
  overscroll-behavior: contain;
  outline: none;
}

.named { grid-template-columns: repeat(2, 1fr) }
.named .choice { justify-content: start; padding-inline: 0.8rem }

#mode-name {
  margin-left: 0.25rem;
  color: var(--gold);
  font-size: 1.15rem;
  font-weight: 500;
}
