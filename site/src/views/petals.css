.bract {
  fill: #2b3f1b;
  stroke: #17240f;
  stroke-width: 2;
}

.blade { stroke: #7c3d06 }

.crease {
  fill: #fff3b0;
  fill-opacity: 0.14;
  stroke: #b9560a;
  stroke-opacity: 0.3;
}

.glow {
  fill: var(--cream);
  fill-opacity: 0;
  transition: fill-opacity 1.1s ease-out;
}

.lit .glow {
  fill-opacity: 0.92;
  transition: none;
}

.arc {
  fill: none;
  stroke: var(--step-color);
  stroke-width: 6;
}

.stud {
  fill: var(--cream);
  stroke: var(--soil);
  stroke-width: 2;
}
