section {
  display: grid;
  gap: 0.6rem;
}

button { touch-action: manipulation; }

#light {
  min-height: 3.25rem;
  font-size: 1.1rem;
}
