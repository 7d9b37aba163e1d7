.proposal {
  display: grid;
  gap: 0.6rem;
  padding: 0.8rem 1rem;
}

.previewing {
  background: var(--selected);
}

dl {
  display: grid;
  grid-template-columns: 1fr 1fr;
  margin: 0;
}

dt {
  font-size: 0.88rem;
  font-weight: 400;
  color: var(--muted-foreground);
}

dd {
  margin: 0;
  font-size: 1.9rem;
  font-weight: 650;
  line-height: 1.2;

  span {
    font-size: 1.15rem;
    font-weight: 400;
  }
}

.row > button {
  flex: 1;
}
