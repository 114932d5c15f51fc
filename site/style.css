@import "stet/look";

@palette { color: #f0a040; gray: warm }

:root {
  --font-heading: "Iowan Old Style", "Palatino Linotype", Palatino, Georgia, serif;
}

html,
body,
.game {
  background: #140c0a;
}

.game {
  display: grid;
  grid-template: auto 1fr / minmax(0, 1fr);
  min-height: 100dvh;
  max-width: 92rem;
  margin-inline: auto;
  padding: 0.75rem clamp(0.75rem, 3vw, 2.5rem);
}

.game > header {
  display: flex;
  flex-wrap: wrap;
  align-items: center;
  justify-content: space-between;
}

h1 {
  color: #f6dfc0;
  font-size: clamp(1.1rem, 4vw, 1.8rem);
}

.legend {
  display: grid;
  gap: 0.35rem;
  margin: 0;
  padding: 0;
  color: #cdb9a5;
  list-style: none;
}

.legend li {
  display: flex;
  align-items: baseline;
  gap: 0.6rem;
}

.key {
  flex: none;
  width: 27px;
  height: 6px;
  border-radius: 3px;
  translate: 0 -1px;
}

.key.wanted { background: #52e5d0; }
.key.unwanted { background: radial-gradient(circle, #ff8d8d 2.5px, transparent 3px) 0 0 / 9px 6px; }
.key.landing { background: linear-gradient(90deg, #fff6d640, #fff6d6, #fff6d640); }

.finish-bare { background: #e2cbac; }
.finish-thin { background: #c98d55; }
.finish-gloss { background: #3f6fd0; }
.finish-drips { background: repeating-linear-gradient(90deg, #b0daaa 0 2px, #2c6c50 2px 4px); }
