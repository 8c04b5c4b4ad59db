.board {
  display: grid;
  gap: 3px;
  container-type: inline-size;
}

/* The rows are staggered, as a real keyboard's are. */
.caps {
  display: grid;
  grid-template-columns: repeat(10, minmax(0, 1fr));
  gap: 3px;
  margin-inline: calc((3 - var(--row)) * 2.4%) calc(var(--row) * 2.4%);
}

.cap {
  display: grid;
  grid-template: 3fr 2fr / 1fr;
  place-items: center;
  gap: 0;
  height: clamp(2.1rem, 25svh - 9.4rem, 8.5cqw);
  padding: 2px 0 4px;
  border-radius: 6px;
  background: #342b1d;
  box-shadow: inset 0 -2px #0006;
  color: var(--cream);
  line-height: 1;
  transition: background 0.3s, color 0.3s;
  touch-action: none;
  user-select: none;
  -webkit-user-select: none;
}

.home-note { background: #644613 }
.blank { opacity: 0.4 }

.down {
  background: var(--gold);
  color: var(--soil);
  transition: none;
}

.legend { font: 600 0.95rem / 1 ui-monospace, monospace }

.note {
  color: #dcb962;
  font-size: 0.66rem;
  text-align: center;
  word-spacing: -0.1em;
}

.down .note { color: inherit }

@container (width < 29rem) {
  .caps { margin-inline: 0 }

  .cap {
    grid-template-rows: 2fr 3fr;
    height: 3.3rem;
  }

  .note {
    width: min-content;
    line-height: 1.15;
  }
}
