main {
  display: grid;
  grid-template-columns: minmax(0, 1fr);
  align-content: center;
  justify-items: center;
  gap: 1.25rem;
  padding-block: 1rem;
  text-align: center;
}

h2 {
  color: #f6dfc0;
  font: clamp(1.5rem, 4vw, 2.5rem) var(--font-heading);
  outline: none;
}

#summary {
  margin-top: 0.4rem;
  color: #cdb9a5;
}

.pots {
  display: flex;
  flex-wrap: wrap;
  justify-content: center;
  gap: 1rem 0.5rem;
  width: 100%;
  margin: 0;
  padding: 0;
  list-style: none;
}

.finishes {
  display: flex;
  flex-wrap: wrap;
  justify-content: center;
  gap: 0.25rem 1rem;
  color: #b9a594;
  font-size: 0.85rem;
}

.finishes i {
  display: inline-block;
  width: 0.8rem;
  height: 0.8rem;
  margin-inline-end: 0.35rem;
  vertical-align: -0.1rem;
}

button {
  min-height: 2.75rem;
  padding-inline: 1.5rem;
  font-size: 1rem;
}
