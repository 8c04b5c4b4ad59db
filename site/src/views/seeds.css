.disc { fill: var(--soil) }

.spoke {
  stroke: oklch(0.5 0.1 70);
  stroke-linecap: round;
}

/* Seeds ripen from green at the center to russet at the rim. */
.seed {
  fill: oklch(calc(0.68 - 0.16 * var(--ripeness)) 0.13 calc(112 - 66 * var(--ripeness)));
  stroke: var(--soil);
  stroke-width: 1.5;
}
