.ring { cursor: grab }

.track {
  fill: none;
  stroke: #23211b;
  transition: stroke 0.2s;
}

.ring:hover .track { stroke: #322d21 }

text {
  fill: var(--muted-foreground);
  font: 24px var(--font-heading);
  text-anchor: middle;
  dominant-baseline: central;
}

rect { fill: var(--cream) }

path {
  fill: none;
  stroke: #6b4a14;
  stroke-width: 3;
  stroke-linecap: round;
  stroke-linejoin: round;
}

@media (max-width: 36rem), (max-height: 32rem) {
  text { font-size: 32px }
}
