nav {
  display: flex;
  align-items: center;
  margin-inline-start: auto;
}

p {
  display: grid;
  min-width: 4.75rem;
  line-height: 1.2;
  text-align: center;
}

small { color: #b9a594; }

/* A record and its par may take two lines here. */
@media (max-width: 28rem) {
  p { line-height: 1.1; }
  small { font-size: 0.75rem; }
}
