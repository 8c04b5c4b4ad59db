.octave {
  position: relative;
  display: flex;
  height: 1.1rem;
  margin: 0.2rem calc(100% / 26) 0.4rem;
}

.step {
  position: relative;
  flex-basis: 0;
  background: var(--step-color);
  box-shadow: inset 3px 0 var(--background), inset -3px 0 var(--background);
}

/* Each note drops a pin onto the piano. */
.step::before, .octave::after {
  content: "";
  position: absolute;
  left: -1px;
  width: 2px;
  height: 2.4rem;
  background: #e07b1a;
  transition: background-color 1.1s ease-out;
}

.octave::after { left: calc(100% - 1px) }

.crowded .step { box-shadow: none }

.crowded .step::before {
  top: 100%;
  width: 1px;
  height: 1.3rem;
}

.step.lit::before {
  z-index: 1;
  background: white;
  box-shadow: 0 0 5px 3px var(--gold);
  transition: none;
}

.piano {
  display: flex;
  height: 2.2rem;
}

.piano div {
  display: grid;
  flex: 1 1 0;
  place-items: end center;
  border-inline: 1px solid var(--background);
  border-radius: 0 0 5px 5px;
  background: #ddd5c2;
  color: #2b261c;
  font-size: 0.72rem;
}

.piano .black {
  background: #332f28;
  color: #c9c1ae;
}
