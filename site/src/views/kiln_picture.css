.kiln {
  display: grid;
  width: min(100%, max(16rem, (100dvh - var(--not-for-kiln)) * 10 / 9));
  margin-inline: auto;
}

canvas {
  grid-area: 1 / 1;
  width: 100%;
  aspect-ratio: 10 / 9;
  touch-action: manipulation;
  user-select: none;
  -webkit-tap-highlight-color: transparent;
}

.lit canvas { cursor: pointer; }
