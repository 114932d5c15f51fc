section {
  display: grid;
  gap: 0.6rem;
  padding-top: 1rem;
  border-top: 1px solid #3a2820;
}

svg { width: min(100%, 24rem); max-height: var(--chart-height); }
text { fill: #b9a594; font-size: 11px; }
polyline { fill: none; stroke: #74482c; stroke-width: 2; }

.hint { fill: none; stroke: #52e5d0; stroke-width: 2; }
.thrown { fill: #f7f4ee; }
.last-try { fill: #f7f4ee; opacity: 0.35; }
.now { fill: #f0a040; }

/* It keeps its line when it's empty, so that turning a pot doesn't shift the controls. */
#no-rings {
  min-height: 1lh;
  color: #52e5d0;
  font-size: 0.8rem;
  line-height: 1.2;
}

@media (max-width: 56rem) and (orientation: portrait) {
  section {
    justify-items: center;
    gap: 0;
    padding: 0;
    border: 0;
  }

  label { font-size: inherit; }
}
