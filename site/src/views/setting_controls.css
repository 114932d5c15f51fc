section {
  display: grid;
  grid-template-columns: auto minmax(0, 1fr);
  gap: 0.6rem;
}

#remark, .turning, #light { grid-column: 1 / -1; }

/* There's always room for two lines, so that the buttons stay put as the words change. */
#remark {
  align-content: end;
  min-height: 2lh;
  line-height: 1.2;
}

.turning {
  display: grid;
  grid-template-columns: auto minmax(0, 1fr) auto;
  gap: inherit;
}

select { min-width: 0; text-transform: capitalize; }
button { touch-action: manipulation; }

#light {
  min-height: 3.25rem;
  font-size: 1.1rem;
}
