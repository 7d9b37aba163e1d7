.color-sheet {
  width: min(54rem, 100vw - 1rem);
  max-width: none;
  print-color-adjust: exact;
}

.color-sheet :global(.parts) {
  white-space: normal;
}

.buttons {
  display: flex;
  flex-wrap: wrap;
  justify-content: end;
  gap: 0.4rem;
}

.cover {
  display: flex;
  flex-wrap: wrap;
  align-items: center;
  gap: 1rem 2rem;
}

.picture {
  width: min(22rem, 100%);
  border-radius: var(--radius);
  background: var(--linen);
}

h2 {
  margin: 0 0 0.6rem;
  font-size: 2rem;
}

.facts {
  display: grid;
  grid-template-columns: auto auto;
  align-items: baseline;
  gap: 0.3rem 1.5rem;
  margin: 0;

  > * {
    margin: 0;
  }
}

.thread {
  display: flex;
  align-items: center;
  gap: 0.5rem;
  white-space: nowrap;
}

.thread :global(.spool) {
  font-size: 1.3rem;
}

@media print {
  .buttons {
    display: none;
  }
}
