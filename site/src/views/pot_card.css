li {
  position: relative;
  display: grid;
  flex: 1 1 9rem;
  align-content: start;
  gap: 0.3rem;
  max-width: min(19rem, 47%, max(9rem, (100dvh - 25rem) / 1.2));
  text-align: center;
  animation: rise 0.8s ease-out;
}

@keyframes rise {
  from { opacity: 0; translate: 0 1rem; }
}

canvas {
  width: 100%;
  background: radial-gradient(closest-side, #f0a04026, transparent);
  cursor: grab;
  touch-action: pan-y;
}

.short {
  position: absolute;
  top: 0;
  justify-self: center;
  pointer-events: none;
}

h3 {
  color: #e9d5bd;
  font: 1.15rem var(--font-heading);
}

h3::first-letter { text-transform: uppercase; }

.grade strong { font-size: 1.35rem; }
.grade-prize { color: #ffcf5c; }
.grade-good { color: #a5dfb4; }
.grade-flawed { color: #d8c4b0; }
.grade-spoiled { color: #ee9484; }

.unrolled {
  display: flex;
  gap: 1px;
  width: 88%;
  margin: 0.6rem auto 0.2rem;
}

.unrolled span {
  position: relative;
  flex: 1;
  height: 0.8rem;
}

.unrolled span::before {
  position: absolute;
  inset: -7px -1px auto;
  height: 4px;
  content: "";
}

.wish-gloss::before { background: #52e5d0; }
.wish-bare::before { background: radial-gradient(circle, #ff8d8d 1.5px, transparent 2px); }

.flaws {
  color: #b9a594;
  font-size: 0.85rem;
  text-wrap: balance;
}
