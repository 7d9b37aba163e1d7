.jump line {
  stroke-linecap: round;
}

.stays_loose {
  stroke: var(--loose);
  stroke-width: 3;
  stroke-dasharray: 11 9;
}

.covered_later {
  stroke: var(--hidden);
  stroke-width: 3;
  stroke-dasharray: 11 9;
}

.covered {
  stroke: var(--hidden);
  stroke-width: 4;
  stroke-dasharray: 0 10;
}

/* A white edge keeps a mark readable over thread of any color. */
g.jump {
  filter: drop-shadow(0 0 1.2px white);
}

.key {
  display: flex;
  flex-wrap: wrap;
  align-items: center;
  gap: 0.25rem 0.9rem;
  font-size: 0.85rem;
  color: var(--muted-foreground);

  span {
    display: flex;
    align-items: center;
    gap: 0.3rem;
  }

  svg {
    width: 2.2rem;
  }

  line {
    stroke-width: 6;
  }
}

.needle {
  filter: drop-shadow(5px 4px 3px rgb(0 0 0 / 0.35));

  circle {
    fill: none;
    stroke: white;
    stroke-width: 3;
  }

  .strand {
    fill: none;
    stroke-width: 3;
  }

  .steel {
    fill: #dfe3e8;
    stroke: #4d545e;
    stroke-width: 1.5;
  }

  ellipse {
    fill: #4d545e;
  }
}

.flag {
  user-select: none;

  line {
    stroke: #2c292d;
    stroke-width: 3;
  }

  rect {
    fill: #2c292d;
    fill-opacity: 0.85;
  }

  text {
    fill: white;
    font-size: 22px;
    text-anchor: middle;
    dominant-baseline: central;
  }
}
