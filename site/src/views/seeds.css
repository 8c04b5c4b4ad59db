.disc { fill: var(--soil) }

.spoke {
  stroke: oklch(0.5 0.1 70);
  stroke-linecap: round;
}

/* Seeds ripen from green at the center to russet at the rim. */
.seed {
  fill: oklch(calc(0.6 - 0.1 * var(--ripeness)) 0.11 calc(112 - 66 * var(--ripeness)));
  stroke: var(--soil);
  stroke-width: 1.5;
}

.in-scale { fill: var(--gold) }

/* A key lights at once, and fades about as slowly as its sound does. */
.seed, .spoke { transition: fill 1.1s ease-out, stroke 1.1s ease-out }
.lit { transition: none }
.seed.lit { fill: white; stroke: var(--cream) }
.spoke.lit { stroke: var(--gold) }
