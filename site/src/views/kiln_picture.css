.kiln {
  display: grid;
  width: min(100%, max(16rem, (100dvh - var(--not-for-kiln)) * 10 / 9));
  margin-inline: auto;
}

canvas {
  grid-area: 1 / 1;
  width: 100%;
  aspect-ratio: 10 / 9;
  touch-action: manipulation;
  user-select: none;
  -webkit-tap-highlight-color: transparent;
}

.lit canvas { cursor: pointer; }

p {
  grid-area: 1 / 1;
  place-self: start center;
  padding: 0.15em 0.75em;
  border: 1px solid #ff8d8d;
  border-radius: var(--radius);
  background: #140c0a;
  font-size: clamp(0.8rem, 2.5vmin, 1.1rem);
  pointer-events: none;
}
