.toolbox {
  display: grid;
  grid-template-columns: repeat(5, 1fr);
  gap: 2px;

  button {
    display: grid;
    justify-items: center;
    gap: 0.2rem;
    padding: 0.45rem 0 0.3rem;
    border-radius: var(--radius);
    font-size: 0.8rem;
  }

  button:hover {
    background: var(--secondary);
  }

  button[aria-pressed="true"] {
    background: var(--selected);
    color: var(--primary-text);
  }
}

.toolbox :global(svg) {
  width: 1.3rem;
  height: 1.3rem;
}

.welcome {
  display: grid;
  gap: 0.7rem;
  padding-inline-start: 1.2rem;
  color: var(--muted-foreground);

  strong {
    color: var(--foreground);
  }
}
