.timeline {
  --lane: clamp(13px, 1.9dvh, 18px);
  --ruler: 1.7rem;
  display: grid;
  grid-template-columns: auto minmax(0, 1fr);
  gap: 0.9rem;
  padding-inline-end: 0.5rem;
  font-size: 11.5px;
  user-select: none;
}

.names {
  margin: var(--ruler) 0 0;
  padding: 0;
  min-width: 7.2rem;
  list-style: none;

  li {
    display: flex;
    align-items: center;
    gap: 0.4rem;
    height: var(--lane);
    margin: 0;
    white-space: nowrap;
  }

  .jumps-name {
    height: 1.5rem;
    margin-top: auto;
    color: var(--muted-foreground);
  }
}

.names,
.tracks {
  position: relative;
  display: flex;
  flex-direction: column;
}

.ruler {
  position: relative;
  height: var(--ruler);
  border-bottom: 1px solid var(--border);
  color: var(--muted-foreground);

  span {
    position: absolute;
    bottom: 0;
    padding-left: 4px;
    border-left: 1px solid var(--input);
  }

  /* The slider can't be seen, and the playhead stands in for its thumb. */
  input {
    position: absolute;
    inset: 0 -8px;
    width: calc(100% + 16px);
    height: 100%;
    min-height: 0;
    margin: 0;
    opacity: 0;
    cursor: ew-resize;
  }
}

.playhead {
  position: absolute;
  inset-block: 0.3rem 0;
  width: 2px;
  margin-left: -1px;
  background: var(--foreground);
  pointer-events: none;

  &::before {
    content: "";
    position: absolute;
    left: -6px;
    width: 14px;
    height: 14px;
    border-radius: 4px 4px 7px 7px;
    background: inherit;
  }
}

.tracks:has(input:focus-visible) .playhead::before {
  outline: 2px solid var(--ring);
  outline-offset: 1px;
}

.lanes {
  position: relative;
  flex: 1;
  background: repeating-linear-gradient(var(--secondary) 0 var(--lane), transparent 0 calc(2 * var(--lane)));

  p {
    position: absolute;
    inset: 0;
    display: grid;
    place-items: center;
    margin: 0;
    background: var(--background);
    font-size: 1rem;
    text-align: center;
  }
}

.clip {
  position: absolute;
  height: var(--lane);
  min-width: 3px;
  min-height: 0;
  padding: 0;
  border-radius: 3px;
  background-image: repeating-linear-gradient(115deg, rgb(255 255 255 / 0.2) 0 1px, transparent 1px 4px);
  box-shadow: inset 0 0 0 1px color-mix(in srgb, var(--foreground) 35%, transparent);
}

/* A dark thread would be lost against its lane without a bright edge. */
@media (prefers-color-scheme: dark) {
  .clip {
    background-image: repeating-linear-gradient(115deg, rgb(255 255 255 / 0.35) 0 1px, transparent 1px 4px);
    box-shadow: inset 0 0 0 1px var(--foreground);
  }
}

.clip:hover {
  cursor: grab;
}

.lanes:has(.selected) .clip:not(.selected, .overlapping) {
  opacity: 0.45;
}

.selected,
.held {
  z-index: 1;
  outline: 2px solid var(--foreground);
  outline-offset: 1px;
}

.gap {
  position: absolute;
  inset-block: 0;
  width: 3px;
  margin-left: -1.5px;
  background: var(--primary);
}

@media (prefers-reduced-motion: no-preference) {
  .clip:not(.held) {
    transition: left 0.5s, top 0.5s, width 0.5s;
  }
}

.jumps {
  position: relative;
  height: 1.5rem;
  border-top: 1px solid var(--border);
}

/* Each kind has its own shape, so color isn't all that tells them apart. A loose jump is a diamond. */
.pin {
  position: absolute;
  top: 0.45rem;
  width: 9px;
  height: 9px;
  min-height: 0;
  margin-left: -4.5px;
  padding: 0;
  border-radius: 1px;
  background: var(--loose);
  rotate: 45deg;
}

.pin.hidden-jump {
  border: 2px solid var(--hidden);
  border-radius: 50%;
  background: var(--background);
}

/* A travel is a bar, as long as its stitches. */
.travel {
  min-width: 9px;
  height: 5px;
  margin: 2px 0 0;
  border-radius: 2px;
  background: var(--hidden);
  rotate: none;
}

.trim {
  width: 11px;
  height: 11px;
  margin: -1px 0 0 -5.5px;
  rotate: 45deg;
  background:
    linear-gradient(var(--foreground) 0 0) center / 100% 2px no-repeat,
    linear-gradient(var(--foreground) 0 0) center / 2px 100% no-repeat;
}

.pin-key {
  display: flex;
  align-items: center;
  gap: 0.3rem;
  font-size: 0.85rem;
  color: var(--muted-foreground);

  span {
    margin: 0;
  }
}

@media (max-width: 40rem) {
  .names {
    min-width: 0;
    width: 0.9rem;
    overflow: hidden;
  }

  .jumps-name {
    visibility: hidden;
  }

  .ruler span:nth-child(even) {
    display: none;
  }
}
