@import "stet/look";

@palette { color: #f0a040; gray: warm }

:root {
  --font-heading: "Iowan Old Style", "Palatino Linotype", Palatino, Georgia, serif;
}

html,
body,
.game {
  background: #140c0a;
}

.game {
  display: grid;
  grid-template: auto 1fr / minmax(0, 1fr);
  min-height: 100dvh;
  max-width: 92rem;
  margin-inline: auto;
  padding: 0.75rem clamp(0.75rem, 3vw, 2.5rem);
}

.game > header {
  display: flex;
  align-items: center;
  justify-content: space-between;
}

.title {
  display: flex;
  align-items: center;
  gap: 0 1.5rem;
}

/* In an upright window that's nearly square, the controls under the kiln need this room. */
@media (max-width: 56rem) and (orientation: portrait) and (height <= calc(85vw + 15rem)) {
  .game { padding-top: 0; }
}

h1 {
  color: #f6dfc0;
  font-size: clamp(1.1rem, 4vw, 1.8rem);
}

/* The header has to keep to the height of its buttons, so the switch goes under a smaller title. */
@media (max-width: 40rem) {
  .title { display: grid; flex: none; }
  .title h1 { font-size: clamp(0.95rem, 4vw, 1.1rem); line-height: 1.25rem; }
  .title label { gap: 0.3rem; min-height: 1.5rem; font-size: 0.75rem; }
}

@media (max-width: 24rem) {
  .game > header button { width: 2.125rem; min-width: 0; }
}

p,
h1,
h3 {
  margin: 0;
}

.waiting {
  position: fixed;
  inset: 30% 0 auto;
  z-index: 1;
  display: flex;
  justify-content: center;
  pointer-events: none;
}

.waiting span {
  padding: 0.75rem 1.5rem;
  border: 1px solid #74482c;
  border-radius: var(--radius);
  background: #140c0a;
  color: #f6dfc0;
  font: 1.4rem var(--font-heading);
}

.finish-bare { background: #e2cbac; }
.finish-thin { background: #c98d55; }
.finish-gloss { background: #3f6fd0; }
.finish-drips { background: repeating-linear-gradient(90deg, #b0daaa 0 2px, #2c6c50 2px 4px); }
