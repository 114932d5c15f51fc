.handles {
  position: relative;
  grid-area: 1 / 1;
  pointer-events: none;
}

button {
  position: absolute;
  min-width: 0;
  min-height: 0;
  aspect-ratio: 1;
  padding: 0;
  border-radius: 50%;
  background: none;
  translate: -50% -50%;
  pointer-events: auto;
  cursor: grab;
  touch-action: none;
  user-select: none;
  -webkit-tap-highlight-color: transparent;
}

button[aria-pressed="true"] {
  z-index: 1;
  cursor: grabbing;
}
