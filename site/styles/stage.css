/* The verdict, the scene, and the figures and buttons under it. */

.stage {
  overflow: hidden;
  outline: none;
  border: 1px solid var(--border);
  border-radius: 14px;
  background: var(--card);
}

.scene {
  position: relative;
  height: clamp(380px, 100vh - 276px, 640px);

  canvas { position: absolute; inset: 0; width: 100%; height: 100%; }
}

.gate-slider {
  position: absolute;
  inset: 0;
  cursor: ew-resize;
  touch-action: pan-y;
  user-select: none;
  outline-offset: -2px;
}

.pools {
  display: grid;
  grid-template-columns: 1fr 1fr;
  border-bottom: 1px solid var(--border);
}

.pool {
  padding: 8px 16px 10px;

  & + & { border-left: 1px solid var(--border); }
  h2 { color: var(--muted-foreground); font: 600 0.72rem var(--font-sans); letter-spacing: 0.08em; text-transform: uppercase; }
  h2 b { color: var(--foreground); }
  dl { display: grid; grid-template-columns: 1fr 1fr; gap: 4px 12px; margin: 4px 0 0; }
}

.heap {
  display: flex;
  align-items: center;
  gap: 8px;

  /* This is a pebble of the heap's mineral, in the shape that it has in the scene. */
  &::before { content: ""; flex: none; width: 11px; height: 11px; rotate: 15deg; background: var(--pyrite); }
  &.gold::before { width: 13px; height: 13px; border-radius: 50%; background: var(--gold); }

  dt { order: 1; color: var(--foreground); font-weight: 600; line-height: 1.15; }
  small { display: block; color: var(--muted-foreground); font-size: 0.72rem; font-weight: 400; }
  dd { margin: 0; font-size: 1.6rem; font-weight: 700; font-variant-numeric: tabular-nums; line-height: 1.1; }
  &.mistake dd, &.mistake dt { color: var(--mistake); }
}

.toolbar {
  display: flex;
  flex-wrap: wrap;
  align-items: center;
  gap: 8px 16px;
  padding: 8px 16px;
}

.cutoff {
  display: flex;
  align-items: center;
  gap: 4px;

  label { margin-right: 6px; }
  input { width: 5.5rem; text-align: center; }
}

.best {
  display: flex;
  align-items: center;
  gap: 4px;

  input { width: 4.2rem; padding-inline: 2px; text-align: center; }
}

/* It's small enough to fit below the toolbar on a laptop's first screen. */
.best-note {
  order: 1;
  flex-basis: 100%;
  margin-block: -3px;
  color: var(--gold);
  font-size: 0.8rem;
  line-height: 1.15;

  /* While it's empty it takes no row, but stays for a screen reader to watch. */
  &:not(:has(p)) { position: absolute; }
}

/* A long sum takes two lines before it pushes the buttons onto another row. */
.sum {
  flex: 1 1 8rem;
  color: var(--muted-foreground);
  font-variant-numeric: tabular-nums;
  line-height: 1.15;
  text-align: center;
}

/* The verdict keeps its height, so that the gate doesn't shift under the pointer as it's dragged. */
.verdict {
  display: grid;
  grid-template-columns: 1fr auto;
  align-items: center;
  gap: 8px 24px;
  min-height: 84px;
  padding: 8px 16px;

  p { font: 600 1.5rem / 1.15 var(--font-heading); text-wrap: balance; }
}

.rates {
  display: grid;
  grid-template-columns: repeat(3, 7rem);
  gap: 16px;
  margin: 0;

  > div { display: flex; flex-direction: column-reverse; gap: 3px; }
  dt { color: var(--foreground); font-size: 0.8rem; line-height: 1.15; }
  small { display: block; color: var(--muted-foreground); font-size: 0.72rem; }
  dd { margin: 0; font-size: 1.2rem; font-weight: 700; line-height: 1.2; }
  .bar { display: block; height: 4px; border-radius: 2px; background: var(--accent); }
  .bar span { display: block; height: 100%; border-radius: 2px; background: currentColor; transition: width 0.2s; }
  .bar.mixed span { transition: none; }
  .rate-precision dd { color: var(--gold); }
}

.invitation {
  position: absolute;
  inset: 0;
  display: grid;
  place-content: center;
  justify-items: center;
  gap: 12px;
  padding: 24px;
  background: rgb(13 23 21 / 0.7);
  backdrop-filter: blur(5px);
  text-align: center;

  h2 { color: var(--gold); font-size: 1.6rem; }
  p { max-width: 26rem; }
}
