/* The margin is half of the slider's thumb, so that each mark is under its count. */
.marks {
  position: relative;
  height: 5px;
  margin: -0.7rem 0.5rem 0;
}

.mark {
  position: absolute;
  width: 1px;
  height: 100%;
  background: var(--small-step);
}
