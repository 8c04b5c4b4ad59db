.modes {
  display: flex;
  align-items: center;
  gap: 0.3rem;
  margin-bottom: 0.5rem;
}

.modes .choice {
  min-width: var(--mode-button);
  min-height: var(--mode-button);
  border-radius: 2rem;
  touch-action: manipulation;
}

/* Its size doesn't follow its words, so that nothing moves out from under a finger. */
#mode { flex: 0 1 15rem }

.words {
  display: flex;
  flex-wrap: wrap;
  justify-content: center;
  gap: 0 0.5rem;
  line-height: 1.15;
}

#mode-name { color: var(--gold) }

/* The list fills its popover, and scrolls right to its edges. */
.modes :global([role="dialog"]) { padding: 0 }

.options {
  display: grid;
  grid-template-columns: repeat(5, 1fr);
  gap: 0.3rem;
  max-height: min(17rem, var(--available-height, 17rem) - 2px);
  padding: 0.6rem;
  overflow-y: auto;
  overscroll-behavior: contain;
  outline: none;
}

.named { grid-template-columns: repeat(2, 1fr) }
.named .choice { justify-content: start; padding-inline: 0.8rem }
