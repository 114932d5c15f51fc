section {
  display: grid;
  grid-template-columns: auto minmax(0, 1fr);
  gap: 0.6rem;
}

#remark, .turning, #light { grid-column: 1 / -1; }

/* There's always room for two lines, so that the buttons stay put as the words change. */
#remark {
  align-content: end;
  min-height: 2lh;
  line-height: 1.2;
}

.turning {
  display: grid;
  grid-template-columns: auto minmax(0, 1fr) auto;
  gap: inherit;
}

select { min-width: 0; text-transform: capitalize; }
button { touch-action: manipulation; }

#put-back, #as-potter {
  height: auto;
  padding-inline: 0.6rem;
  line-height: 1.2;
  white-space: normal;
}

#light {
  min-height: 3.25rem;
  font-size: 1.1rem;
}

/* Under the kiln, there's room for only two rows of buttons. */
@media (max-width: 56rem) and (orientation: portrait) {
  section {
    grid-template-columns: auto minmax(0, 1fr) auto;
    gap: 0.25rem;
    font-size: 0.85rem;
  }

  #remark { text-align: center; }
  .turning { grid-column: 1 / 3; }
  #put-back, #as-potter, #light { padding-inline: 0.5rem; font-size: inherit; white-space: nowrap; }
  #light { grid-column: 2 / 4; min-height: 2.75rem; font-size: 1rem; }
}
