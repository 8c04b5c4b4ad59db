#readout {
  display: grid;
  margin: 0;
  flex: 1 0 16rem;
}

strong {
  color: var(--cream);
  font: 500 1.35rem / 1.8rem var(--font-heading);
}

span {
  color: var(--muted-foreground);
  font-size: 0.85rem;
}
