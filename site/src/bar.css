.bar {
  grid-area: bar;
  display: flex;
  flex-wrap: wrap;
  align-items: center;
  gap: 0.25rem;
  padding: 0.45rem 1rem;
  border-bottom: 1px solid var(--border);
}

h1 {
  display: flex;
  align-items: center;
  gap: 0.4rem;
  margin: 0 0.75rem 0 0;
  font-size: 1.4rem;
  color: var(--primary-text);
}

.title {
  flex: 1 1 8rem;
  width: 0;
  max-width: 14rem;
  font-weight: 600;
}

.title:not(:hover, :focus) {
  border-color: transparent;
  background: none;
  box-shadow: none;
}

.outputs {
  display: flex;
  gap: 0.4rem;
  margin-inline-start: auto;
}

.files {
  display: flex;
  flex: 1 1 auto;
  flex-wrap: wrap;
}

@media (max-width: 40rem) {
  .bar {
    padding-inline: 0.6rem;
  }

  .title {
    flex-basis: 4rem;
    max-width: none;
  }

  .files {
    flex-basis: 100%;
  }

  .files :global(button) {
    padding-inline: 0.45rem;
  }
}
