.flower {
  width: min(100%, max(22rem, 100svh - 9.75rem));
  cursor: pointer;
  touch-action: none;
  user-select: none;
  -webkit-user-select: none;
  -webkit-tap-highlight-color: transparent;
}
