@import "stet/look";

@palette { color: #f5b921; gray: neutral }

/* The page is always dark, since gold glitters best that way. */
:root:has(.dark) {
  color-scheme: dark;
  --font-heading: "Iowan Old Style", "Palatino Linotype", Palatino, Georgia, "Liberation Serif", serif;
  --font-sans: -apple-system, "Segoe UI", Roboto, Helvetica, Arial, sans-serif;
  --background: #0d1715;
  --card: #152220;
  --border: #2a3b37;
  --secondary: #263835;
  --muted: #1d2d2a;
  --accent: #2d423e;
  --popover: #1a2926;
  --foreground: #f1ecdd;
  --muted-foreground: #a9b5ab;
  --gold: #ffc83d;
  --pyrite: #aab19c;
  --mistake: #ff8f78;
  --cheapest: #7fe3bd;
}

h1, h2, h3, p { margin: 0; }
h2, h3 { font-family: var(--font-heading); letter-spacing: 0; }

main {
  max-width: 1480px;
  margin: 0 auto;
  padding: 0 20px 48px;
}

.masthead {
  display: grid;
  grid-template-columns: auto 1fr auto;
  align-items: center;
  gap: 4px 20px;
  min-height: 58px;
  padding: 8px 0;

  h1 { color: var(--gold); font-size: 1.9rem; }
  p { color: var(--muted-foreground); }
  p:has(b) { color: var(--foreground); }
  b { color: var(--gold); }
  .buttons { gap: 4px; }
}

.bench {
  display: grid;
  grid-template-columns: minmax(0, 1fr) 370px;
  align-items: start;
  gap: 16px;
}

.stage {
  overflow: hidden;
  outline: none;
  border: 1px solid var(--border);
  border-radius: 14px;
  background: var(--card);
}

.scene {
  position: relative;
  height: clamp(380px, 100vh - 276px, 640px);

  canvas { position: absolute; inset: 0; width: 100%; height: 100%; }
}

.gate-slider {
  position: absolute;
  inset: 0;
  cursor: ew-resize;
  touch-action: pan-y;
  user-select: none;
  outline-offset: -2px;
}

.pools {
  display: grid;
  grid-template-columns: 1fr 1fr;
  border-bottom: 1px solid var(--border);
}

.pool {
  padding: 8px 16px 10px;

  & + & { border-left: 1px solid var(--border); }
  h2 { color: var(--muted-foreground); font: 600 0.72rem var(--font-sans); letter-spacing: 0.08em; text-transform: uppercase; }
  h2 b { color: var(--foreground); }
  dl { display: grid; grid-template-columns: 1fr 1fr; gap: 4px 12px; margin: 4px 0 0; }
}

.heap {
  display: flex;
  align-items: center;
  gap: 8px;

  /* This is a pebble of the heap's mineral, in the shape that it has in the scene. */
  &::before { content: ""; flex: none; width: 11px; height: 11px; rotate: 15deg; background: var(--pyrite); }
  &.gold::before { width: 13px; height: 13px; border-radius: 50%; background: var(--gold); }

  dt { order: 1; color: var(--foreground); font-weight: 600; line-height: 1.15; }
  small { display: block; color: var(--muted-foreground); font-size: 0.72rem; font-weight: 400; }
  dd { margin: 0; font-size: 1.6rem; font-weight: 700; font-variant-numeric: tabular-nums; line-height: 1.1; }
  &.mistake dd, &.mistake dt { color: var(--mistake); }
}

.toolbar {
  display: flex;
  flex-wrap: wrap;
  align-items: center;
  justify-content: space-between;
  gap: 8px 16px;
  padding: 8px 16px;
}

.cutoff {
  display: flex;
  align-items: center;
  gap: 4px;

  label { margin-right: 6px; }
  input { width: 5.5rem; text-align: center; }
}

.sum { color: var(--muted-foreground); font-variant-numeric: tabular-nums; }

/* The verdict keeps its height, so that the gate doesn't shift under the pointer as it's dragged. */
.verdict {
  display: grid;
  grid-template-columns: 1fr auto;
  align-items: center;
  gap: 8px 24px;
  min-height: 84px;
  padding: 8px 16px;

  p { font: 600 1.5rem / 1.15 var(--font-heading); text-wrap: balance; }
}

.rates {
  display: grid;
  grid-template-columns: repeat(3, 7rem);
  gap: 16px;
  margin: 0;

  > div { display: flex; flex-direction: column-reverse; gap: 3px; }
  dt { color: var(--foreground); font-size: 0.8rem; line-height: 1.15; }
  small { display: block; color: var(--muted-foreground); font-size: 0.72rem; }
  dd { margin: 0; font-size: 1.2rem; font-weight: 700; line-height: 1.2; }
  .bar { display: block; height: 4px; border-radius: 2px; background: var(--accent); }
  .bar span { display: block; height: 100%; border-radius: 2px; background: currentColor; transition: width 0.2s; }
  .rate-precision dd { color: var(--gold); }
}

.panels {
  display: grid;
  gap: 12px;
}

.panel {
  display: grid;
  align-content: start;
  gap: 10px;
  padding: 12px 16px;
  border: 1px solid var(--border);
  border-radius: 14px;
  background: var(--card);

  h2 { font-size: 1.2rem; }
  [role="tablist"] { margin: -6px 0 0; }
  .segmented { display: flex; width: 100%; }
  .segmented button { flex: 1; }
}

.dial {
  display: grid;
  grid-template-columns: 1fr auto;
  align-items: center;
  gap: 2px 8px;

  label { font-weight: 600; }
  output { color: var(--gold); font-weight: 700; font-variant-numeric: tabular-nums; }
  small { color: var(--muted-foreground); font-weight: 400; }
  [type="range"] { grid-column: 1 / -1; width: 100%; }
}

.prices {
  display: grid;
  grid-template-columns: 1fr 1fr;
  gap: 16px;
}

.price {
  display: grid;
  gap: 4px;

  label { gap: 3px; font-weight: 600; }
  input { width: 100%; min-width: 0; }
  .input { padding-left: 10px; }
}

.withheld {
  display: grid;
  place-items: center;
  min-height: 200px;
  padding: 24px;
  border: 1px dashed var(--border);
  border-radius: 10px;
  color: var(--muted-foreground);
  text-align: center;
}

.bill {
  font-variant-numeric: tabular-nums;

  /* These are the colors of the two bands under the curve. */
  span::before { content: ""; display: inline-block; width: 9px; height: 9px; margin-right: 5px; border-radius: 2px; }
  .missed::before { background: var(--gold); }
  .false::before { background: var(--pyrite); }
}

.advice {
  display: flex;
  align-items: center;
  justify-content: space-between;
  gap: 12px;

  b { color: var(--cheapest); }
  small { display: block; color: var(--muted-foreground); }
  button { flex: none; }
}

.chart {
  position: relative;
  height: clamp(170px, 100vh - 586px, 300px);
  margin: 0;
  padding: 0;

  canvas { position: absolute; inset: 0; width: 100%; height: 100%; }
  .withheld { height: 100%; min-height: 0; }
}

.source {
  display: grid;
  gap: 10px;
  margin: 0;
  padding: 0;
}

.example-form {
  display: grid;
  grid-template-columns: 4.2rem 5.8rem 1fr auto;
  align-items: end;
  gap: 6px;

  label { gap: 3px; font-weight: 600; white-space: nowrap; }
  input, select { width: 100%; min-width: 0; }
  button { align-self: end; margin: 0; }
}

.problem {
  grid-column: 1 / -1;
  color: var(--mistake);
}

.buttons {
  display: flex;
  flex-wrap: wrap;
  gap: 8px;
}

.list-dialog {
  width: 34rem;

  textarea { width: 100%; height: 16rem; font-family: ui-monospace, monospace; field-sizing: fixed; }
  footer > :first-child { margin-right: auto; }
}

.invitation {
  position: absolute;
  inset: 0;
  display: grid;
  place-content: center;
  justify-items: center;
  gap: 12px;
  padding: 24px;
  background: rgb(13 23 21 / 0.7);
  backdrop-filter: blur(5px);
  text-align: center;

  h2 { color: var(--gold); font-size: 1.6rem; }
  p { max-width: 26rem; }
}

.examples {
  margin-top: 32px;
  outline: none;

  h2 { margin-bottom: 12px; font-size: 1.4rem; }
  .mistake { color: var(--mistake); font-weight: 600; }
}

.lessons {
  margin-top: 32px;

  h2 { margin-bottom: 12px; font-size: 1.4rem; }
  h3 { font-size: 1.15rem; }
  h3::before { content: counter(lesson) ". "; color: var(--gold); }
  p { color: var(--muted-foreground); }
  button { justify-self: start; }

  ol {
    display: grid;
    grid-template-columns: repeat(3, 1fr);
    gap: 12px;
    margin: 0;
    padding: 0;
    counter-reset: lesson;
  }

  li {
    display: grid;
    grid-template-rows: auto 1fr auto;
    gap: 8px;
    margin: 0;
    padding: 16px;
    border: 1px solid var(--border);
    border-radius: 14px;
    background: var(--card);
    counter-increment: lesson;
  }
}

.explanation {
  display: grid;
  grid-template-columns: 1fr 1fr;
  gap: 24px 48px;
  margin-top: 36px;

  h2 { margin-bottom: 8px; font-size: 1.4rem; }
  p { color: var(--muted-foreground); font-size: 1rem; line-height: 1.55; }
}

@media (max-width: 1180px) {
  .verdict { grid-template-columns: 1fr; }
  .verdict p { display: flex; align-items: center; min-height: 2.3em; font-size: 1.25rem; }
  .rates { grid-template-columns: repeat(3, 1fr); }
  .heap { flex-wrap: wrap; align-content: start; gap: 0 8px; }
  .heap dt { flex-basis: 100%; }
  .scene { height: clamp(340px, 100vh - 350px, 560px); }
}

@media (max-width: 940px) {
  .masthead { grid-template-columns: 1fr auto; column-gap: 8px; }
  .masthead p { order: 1; grid-column: 1 / -1; }
  .bench { grid-template-columns: minmax(0, 1fr); gap: 12px; }
  .panels { grid-template-columns: repeat(auto-fit, minmax(min(330px, 100%), 1fr)); }
  .scene { height: clamp(320px, 62vw, 480px); }
  .chart { height: 210px; }
  .lessons ol { grid-template-columns: 1fr 1fr; }
}

@media (max-width: 600px) {
  main { padding-inline: 8px; }
  .masthead, .explanation, .lessons h2, .examples { padding-inline: 8px; }
  .masthead h1 { font-size: 1.55rem; }
  .verdict, .toolbar, .panel { padding-inline: 12px; }
  .pool { padding-inline: 10px; }
  .pool dl { gap: 6px; }
  .heap { column-gap: 5px; }
  .heap dt { font-size: 0.72rem; }
  .heap small { font-size: 0.64rem; }
  .heap dd { font-size: 1.25rem; }
  .cutoff input { width: 4.6rem; padding-inline: 2px; }
  .sum { order: 1; flex-basis: 100%; text-align: center; }
  .lessons ol, .explanation { grid-template-columns: 1fr; }
}

@media (max-width: 370px) {
  .heap small { display: none; }
}
