.proposal {
  display: grid;
  gap: 0.6rem;
  padding: 0.8rem 1rem;
}

.previewing {
  background: var(--selected);
}

dl {
  display: flex;
  flex-wrap: wrap;
  gap: 0 0.6rem;
  margin: 0;
}

dl > div {
  flex: 1 1 auto;
}

dt {
  font-size: 0.88rem;
  font-weight: 400;
  color: var(--muted-foreground);
}

dd {
  margin: 0;
  font-size: 1.9rem;
  font-weight: 650;
  line-height: 1.2;

  span {
    font-size: 1.15rem;
    font-weight: 400;
  }
}

.row > button {
  flex: 1;
}

/* It stays in the page while it's empty, so that a screen reader hears it fill. */
[role="status"]:empty {
  position: absolute;
}
