@import "stet/look";

@palette { color: #a12a63; gray: warm }

:root {
  --spacing: 3.5px;
  --font-size: 14px;
  --font-heading: "Iowan Old Style", "Palatino Linotype", Palatino, Georgia, serif;
  --loose: #f0158b;
  --hidden: #089a9c;
  --linen:
    repeating-linear-gradient(0deg, rgb(120 90 50 / 0.05) 0 1px, transparent 1px 3px),
    repeating-linear-gradient(90deg, rgb(120 90 50 / 0.05) 0 1px, transparent 1px 3px),
    #f7f1e4;
}

.app {
  display: grid;
  grid-template:
    "bar bar bar" auto
    "tools table order" minmax(18rem, 1fr)
    "tools timeline timeline" auto / 17.5rem minmax(0, 1fr) 21rem;
  height: 100dvh;
}

.table {
  grid-area: table;
  position: relative;
  min-height: 0;
  background: var(--accent);
}

.deck {
  grid-area: timeline;
  padding: 0.5rem 1rem 0.3rem;
  border-top: 1px solid var(--border);
}

.deck-bar {
  display: flex;
  flex-wrap: wrap;
  align-items: center;
  gap: 0.4rem 1rem;

  > :first-child {
    flex: 1 1 36rem;
  }
}

.spool {
  flex: none;
  display: inline-block;
  width: 0.95em;
  height: 0.95em;
  border-radius: 0.25em;
  background-image: repeating-linear-gradient(170deg, rgb(255 255 255 / 0.25) 0 1px, transparent 1px 3px);
  box-shadow: inset 0 0 0 1px color-mix(in srgb, var(--foreground) 30%, transparent);
}

.tools {
  grid-area: tools;
  display: flex;
  flex-direction: column;
  gap: 0.9rem;
  padding: 0.8rem 1rem 0;
  overflow-y: auto;
  border-right: 1px solid var(--border);

  .stack {
    --gap: 0.7rem;
  }

  /* The design's settings stay in view, however long a clip's are. */
  > footer {
    position: sticky;
    bottom: 0;
    display: grid;
    gap: 0.4rem;
    margin-top: auto;
    padding-block: 0.7rem;
    border-top: 1px solid var(--border);
    background: var(--background);
  }
}

.order {
  grid-area: order;
  display: flex;
  flex-direction: column;
  min-height: 0;
  border-left: 1px solid var(--border);
}

.note {
  margin: 0;
  font-size: 0.88rem;
  line-height: 1.4;
}

.rack {
  display: grid;
  grid-template-columns: repeat(8, 1fr);
  gap: 3px;

  button {
    display: flex;
    padding: 2px;
    border-radius: 7px;
  }

  [aria-pressed="true"] {
    box-shadow: 0 0 0 2px var(--foreground);
  }

  .spool {
    width: 100%;
    height: 1.5rem;
    border-radius: 5px;
  }
}

dialog.keys {
  width: min(42rem, 100vw - 1rem);
  max-width: none;

  dl {
    display: block;
    columns: 2 16rem;
    column-gap: 2.5rem;
  }
}

/* Notices go in the bar's empty middle, to keep off the hoop and the timeline. */
@media (min-width: 1001px) {
  .toasts {
    --toasts-inset: 0.25rem 21rem auto auto;
  }
}

/* A narrow window scrolls, with the timeline straight under the hoop. */
@media (max-width: 1000px) {
  .app {
    grid-template:
      "bar bar" auto
      "table table" min(76vw, 62dvh)
      "timeline timeline" auto
      "tools order" 46rem / minmax(0, 1fr) minmax(0, 1fr);
    height: auto;
  }

  .deck {
    border-bottom: 1px solid var(--border);
  }

  .tools {
    border-right: 0;
  }
}

@media (max-width: 40rem) {
  .app {
    grid-template:
      "bar" auto
      "table" calc(76vw + 2.5rem)
      "timeline" auto
      "proposal" auto
      "tools" auto
      "clips" 26rem / minmax(0, 1fr);
  }

  .order {
    display: contents;
  }

  .tools {
    border-top: 1px solid var(--border);
  }
}

/* A dialog is printed over the page, which would otherwise still take up paper behind it. */
@media print {
  .app:has(dialog:modal) {
    height: 0;
    contain: strict;
  }
}
