/* The wooden ring is made of shadows, so that everything in the hoop can fill the same box. */
.hoop {
  position: relative;
  width: min(100cqw - 2rem, (100cqh - 2rem) * 1520 / 1120);
  aspect-ratio: 1520 / 1120;
  border-radius: 7.2% / 9.8%;
  --ring: min(1.3cqw, 1.8cqh);
  background: var(--linen);
  box-shadow:
    inset 0 0 0 1px #9a6f3d,
    inset 0 0 0 calc(var(--ring) * 0.5) #d9ab6c,
    inset 0 0 0 calc(var(--ring) * 0.5 + 1px) #a87a44,
    inset 0 0 0 var(--ring) #e6bf87,
    inset 0 0 0 calc(var(--ring) + 1px) #a87a44,
    inset 0 2px calc(var(--ring) * 1.2) var(--ring) rgb(80 50 20 / 0.25),
    0 4px 12px rgb(40 25 10 / 0.25);
}

.hoop > :global(*) {
  position: absolute;
  inset: 0;
  width: 100%;
  height: 100%;
}

/* The zoom buttons have a margin of their own, to keep them off the hoop. */
.stage {
  container-type: size;
  box-sizing: border-box;
  padding-inline-end: 2.5rem;
}

.stage :global(.zoomable-buttons) {
  flex-direction: column;
}

@media (max-width: 40rem) {
  .stage {
    padding: 0 0 2.5rem;
  }

  .stage :global(.zoomable-buttons) {
    flex-direction: row;
  }
}
