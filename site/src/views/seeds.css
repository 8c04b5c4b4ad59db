.disc { fill: var(--soil) }

.spoke {
  stroke: #a87520;
  stroke-linecap: round;
}

.faint { stroke: #4a3212 }

.seed { stroke: var(--soil) }
.in-scale { fill: var(--gold) }

/* A key lights at once, and fades about as slowly as its sound does. */
.seed, .spoke { transition: fill 1.1s ease-out, stroke 1.1s ease-out }
.lit { transition: none }
.seed.lit { fill: white; stroke: var(--cream) }
.spoke.lit { stroke: var(--gold) }

.home circle {
  fill: none;
  stroke: #5cc8ff;
  stroke-width: 7;
}

.home .casing { stroke: var(--soil); stroke-width: 13 }
.home path { fill: var(--soil) }
