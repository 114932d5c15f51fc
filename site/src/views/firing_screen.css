main {
  display: grid;
  grid-template-columns: minmax(0, 1fr) min(19.5rem, 45%);
  align-items: center;
  gap: 0.5rem 2rem;
}

aside {
  display: grid;
  gap: 1.4rem;
}

.lead {
  color: #e9d5bd;
  font: 1.15rem / 1.35 var(--font-heading);
}

.legend {
  display: grid;
  gap: 0.35rem;
  margin: 0;
  padding: 0;
  color: #cdb9a5;
  list-style: none;
}

.legend li {
  display: flex;
  align-items: baseline;
  gap: 0.6rem;
}

.key {
  flex: none;
  width: 27px;
  height: 6px;
  border-radius: 3px;
  translate: 0 -1px;
}

.key.wanted { background: #52e5d0; }
.key.unwanted { background: radial-gradient(circle, #ff8d8d 2.5px, transparent 3px) 0 0 / 9px 6px; }
.key.landing { background: linear-gradient(90deg, #fff6d640, #fff6d6, #fff6d640); }

.salt {
  display: grid;
  gap: 0.6rem;
}

.scoops {
  display: flex;
  align-items: end;
  gap: 0.3rem;
}

.scoops svg { width: 1.9rem; }
.scoops span { margin-inline-start: auto; }
.bowl { fill: #42291d; }
.full .bowl { fill: #a8683a; }

.heap {
  fill: #f7f4ee;
  opacity: 0;
  translate: 0 -6px;
  transition: opacity 0.3s, translate 0.3s;
}

.full .heap {
  opacity: 1;
  translate: 0;
}

#throw {
  min-height: 3.25rem;
  font-size: 1.1rem;
  touch-action: manipulation;
}

.choices {
  display: grid;
  grid-template-columns: 1fr 1fr;
  gap: 0.6rem;
}

/* On a small screen, the button has to be in view together with the kiln. */
@media (max-width: 56rem) and (orientation: portrait) {
  main {
    grid-template-columns: minmax(0, 1fr);
    align-content: start;
  }

  aside { gap: 0.75rem; }
  .lead { font-size: 0.95rem; }
  .legend { gap: 0; }
  .salt { order: -1; }
}

@media (max-height: 38rem) {
  main { align-items: start; }
  .salt { order: -1; }
}
