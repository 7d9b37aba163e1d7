.clips {
  flex: 1;
  min-height: 6rem;
  overflow-y: auto;
  border-top: 1px solid var(--border);
}

.clips :global(ul) {
  gap: 0;
  margin: 0;
  padding: 0;
}

.clips :global(li) {
  gap: 0;
  margin: 0;
  padding: 0 0 0 0.3rem;
  border: 0;
  border-radius: 0;
  background: var(--background);
  box-shadow: none;
}

.clips :global(li:has(.change)) {
  border-top: 1px solid var(--border);
}

.clips :global(li:has([aria-pressed="true"])) {
  background: var(--selected);
}

.clip-row {
  display: flex;
  flex: 1;
  align-items: center;
  gap: 0.5rem;
  width: 100%;
  min-width: 0;
  padding: 0.3rem 1rem 0.3rem 0.3rem;
  background: none;
  color: var(--muted-foreground);

  span {
    display: flex;
  }

  .name {
    display: block;
    flex: 1;
    overflow: hidden;
    text-align: start;
    text-overflow: ellipsis;
    white-space: nowrap;
  }

  &:not(.to-come) .name {
    color: var(--foreground);
  }

  small {
    min-width: 2.2rem;
    text-align: end;
  }
}

.loose {
  color: var(--loose);
}

.overlaps {
  color: var(--primary-text);
}
