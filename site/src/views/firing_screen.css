main {
  --not-for-kiln: 5.5rem;
  display: grid;
  grid-template-columns: minmax(0, 1fr) min(19.5rem, 45%);
  align-items: center;
  gap: 0.5rem 2rem;
}

aside {
  display: grid;
  grid-template-columns: minmax(0, 1fr);
  gap: 1.4rem;
}

.lead {
  color: #e9d5bd;
  font: 1.15rem / 1.35 var(--font-heading);
}

#pot-keys { color: #cdb9a5; }

.legend {
  display: grid;
  gap: 0.35rem;
  margin: 0;
  padding: 0;
  color: #cdb9a5;
  list-style: none;
}

.legend li {
  display: flex;
  align-items: baseline;
  gap: 0.6rem;
}

.key {
  flex: none;
  width: 27px;
  height: 6px;
  border-radius: 3px;
  translate: 0 -1px;
}

.key.wanted { background: #52e5d0; }
.key.unwanted { background: radial-gradient(circle, #ff8d8d 2.5px, transparent 3px) 0 0 / 9px 6px; }
.key.landing { background: linear-gradient(90deg, #fff6d640, #fff6d6, #fff6d640); }

.salt {
  display: grid;
  grid-template-columns: minmax(0, 1fr);
  gap: 0.6rem;
}

.scoops {
  display: flex;
  align-items: end;
  gap: 0.3rem;
}

.scoops svg { width: 1.9rem; min-width: 0; }
.scoops span { flex: none; margin-inline-start: auto; }
.bowl { fill: #42291d; }
.full .bowl { fill: #a8683a; }

.heap {
  fill: #f7f4ee;
  opacity: 0;
  translate: 0 -6px;
  transition: opacity 0.3s, translate 0.3s;
}

.full .heap {
  opacity: 1;
  translate: 0;
}

#throw {
  min-height: 3.25rem;
  font-size: 1.1rem;
  touch-action: manipulation;
}

.choices {
  display: grid;
  grid-template-columns: 1fr 1fr;
  gap: 0.6rem;
}

/* The kiln, the salt and the chart have to be in view together, so the words come last. */
@media (max-height: 38rem) {
  main { align-items: start; }
  .lead, .legend { order: 1; }
}

/* A commission has more to say. */
@media (max-height: 48rem) {
  .commission { align-items: start; }
  .commission aside { row-gap: 0.4rem; }
  .commission :is(.lead, #pot-keys, .legend) { order: 1; }
}

/* Upright, the kiln is about 85vw high, and the rest make do with the room that's left under it.
   In a window that's nearly square, the kiln shrinks to leave them 8rem. */
@media (max-width: 56rem) and (orientation: portrait) {
  main {
    --not-for-kiln: 11.5rem;
    --room: max(8rem, 100dvh - 3.5rem - 85vw);
    grid-template-columns: minmax(0, 1fr);
    align-content: start;
    gap: 0;
  }

  aside, .salt { gap: 0.4rem 0.75rem; }
  .lead, #pot-keys, .legend { order: 1; }
  .lead { font-size: 0.95rem; }
  .legend { gap: 0; }

  @media (height > calc(85vw + 15rem)) {
    aside { --chart-height: calc(var(--room) - 8rem); }
    .commission aside { --chart-height: calc(var(--room) - 9rem); }
    aside:has(.salt) > :global(.timing) { order: -1; }
  }

  /* With less than 11.5rem of room, the salt and the chart go side by side. */
  @media (height <= calc(85vw + 15rem)) {
    aside {
      --chart-height: calc(var(--room) - 2rem);
      grid-template-columns: repeat(2, minmax(0, 1fr));
      align-items: start;
      font-size: 0.85rem;
    }

    aside > :global(:not(section)), aside:not(:has(.salt)) > :global(section) { grid-column: 1 / -1; }
    .choices { grid-template-columns: repeat(auto-fit, minmax(6rem, 1fr)); }
  }
}
