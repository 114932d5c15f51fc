nav {
  display: flex;
  align-items: center;
  margin-inline-start: auto;
}

p {
  display: grid;
  min-width: 4.75rem;
  line-height: 1.2;
  text-align: center;
}

small { color: #b9a594; }
