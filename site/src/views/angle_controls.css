form, .slider-row {
  display: flex;
  flex-direction: row;
  align-items: center;
  gap: 0.5rem;
}

form { color: var(--muted-foreground) }

form input {
  width: 8.5rem;
  color: var(--foreground);
  text-align: center;
}

[role="alert"] { flex-basis: 100% }
