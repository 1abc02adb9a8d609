/* The controls beside the scene, and the dialogs that they open. */

.panels {
  display: grid;
  gap: 12px;
}

.panel {
  display: grid;
  align-content: start;
  gap: 10px;
  padding: 12px 16px;
  border: 1px solid var(--border);
  border-radius: 14px;
  background: var(--card);

  h2 { font-size: 1.2rem; }
  [role="tablist"] { margin: -6px 0 0; }
  .segmented { display: flex; width: 100%; }
  .segmented button { flex: 1; }
}

.dial {
  display: grid;
  grid-template-columns: 1fr auto;
  align-items: center;
  gap: 2px 8px;

  label { font-weight: 600; }
  output { color: var(--gold); font-weight: 700; font-variant-numeric: tabular-nums; }
  small { color: var(--muted-foreground); font-weight: 400; }
  [type="range"], > small { grid-column: 1 / -1; width: 100%; }
}

.prices {
  display: grid;
  grid-template-columns: 1fr 1fr;
  gap: 16px;
}

.price {
  display: grid;
  gap: 4px;

  label { gap: 3px; font-weight: 600; }
  input { width: 100%; min-width: 0; }
  .input { padding-left: 10px; }
}

.withheld {
  display: grid;
  place-items: center;
  min-height: 200px;
  padding: 24px;
  border: 1px dashed var(--border);
  border-radius: 10px;
  color: var(--muted-foreground);
  text-align: center;
}

.bill {
  font-variant-numeric: tabular-nums;

  /* These are the colors of the two bands under the curve. */
  span::before { content: ""; display: inline-block; width: 9px; height: 9px; margin-right: 5px; border-radius: 2px; }
  .missed::before { background: var(--gold); }
  .false::before { background: var(--pyrite); }
}

.advice {
  display: flex;
  align-items: center;
  justify-content: space-between;
  gap: 12px;

  b { color: var(--cheapest); }
  small { display: block; color: var(--muted-foreground); }
  button { flex: none; }
}

.chart {
  position: relative;
  height: clamp(170px, 100vh - 586px, 300px);
  margin: 0;
  padding: 0;

  canvas { position: absolute; inset: 0; width: 100%; height: 100%; }
  .withheld { height: 100%; min-height: 0; }
}

.source {
  display: grid;
  gap: 10px;
  margin: 0;
  padding: 0;
}

.example-form {
  display: grid;
  grid-template-columns: 4.2rem 5.8rem 1fr auto;
  align-items: end;
  gap: 6px;

  label { gap: 3px; font-weight: 600; white-space: nowrap; }
  input, select { width: 100%; min-width: 0; }
  button { align-self: end; margin: 0; }
}

.problem {
  grid-column: 1 / -1;
  color: var(--mistake);
}

.rounding {
  display: flex;
  align-items: start;
  gap: 8px;

  button { flex: none; }
}

.buttons {
  display: flex;
  flex-wrap: wrap;
  gap: 8px;
}

.list-dialog {
  width: 34rem;

  textarea { width: 100%; height: 16rem; font-family: ui-monospace, monospace; field-sizing: fixed; }
  footer > :first-child { margin-right: auto; }
}

.share-dialog {
  width: 34rem;

  &[open] { display: grid; grid-template-columns: minmax(0, 1fr); gap: 12px; }
  > * { margin: 0; }
  input, textarea { width: 100%; min-width: 0; }
  textarea { max-height: none; resize: none; }
}

.link-row {
  display: grid;
  grid-template-columns: minmax(0, 1fr) auto;
  align-items: end;
  gap: 4px 8px;

  input { font-family: ui-monospace, monospace; }
  p { grid-column: 1 / -1; min-height: 1lh; }
}
