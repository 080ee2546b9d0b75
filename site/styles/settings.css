.assumptions {
  font-size: 13px;

  h2 { margin-bottom: 2px; font: 600 19px var(--font-heading) }
  input { width: 100%; min-width: 0; height: 27px; min-height: 0; padding: 0 6px; background: var(--sheet); font-size: inherit }
  input:invalid { border-color: var(--dry); outline-color: var(--dry) }
  input::-webkit-inner-spin-button { display: none }
  [type="number"] { appearance: textfield; font-variant-numeric: tabular-nums; text-align: right }
}

#sample-note { color: var(--faint); font-size: 12px; line-height: 1.35 }

.groups { display: grid; grid-template-columns: repeat(auto-fill, minmax(min(300px, 100%), 1fr)); gap: 20px 32px; padding: 14px 0 }

.group {
  display: grid;
  grid-template-columns: minmax(0, 1fr);
  align-content: start;
  gap: 5px;

  h3 { font: 700 11px var(--font-sans); letter-spacing: 0.07em; text-transform: uppercase }
  > p { margin-bottom: 3px; color: var(--faint); font-size: 12px; line-height: 1.35 }
  > button { justify-self: start }
}

.field {
  grid-template-columns: minmax(0, 1fr) 72px 46px;
  align-items: center;
  gap: 6px;
  font-size: inherit;
  font-weight: 400;
  line-height: 1.2;

  > * { grid-column: auto }
  small { color: var(--faint); font-size: 11px }
  &.wide { grid-template-columns: minmax(0, 1fr) 170px }
}

.class-table {
  /* A data table otherwise reaches past its box on both sides, and the panel would scroll. */
  margin-inline: 0;
  padding-inline: 0;
  border: 0;
  background: none;
  --row-background: var(--paper);

  table { width: 100%; min-width: 0; table-layout: fixed; font-size: inherit }
  th, td { height: auto; padding: 2px; border: 0; background: none; box-shadow: none; font-size: inherit }
  th { color: var(--faint); font-size: 11px }
  th:first-child { width: 74px }
}

.pasture {
  display: grid;
  flex: 1;
  grid-template-columns: minmax(0, 1fr) auto;
  gap: 4px;
  min-width: 0;

  > input { font-weight: 600 }
  > div { display: grid; grid-column: 1 / -1; grid-template-columns: 3fr 4fr 3fr; gap: 6px }
  label { gap: 1px; color: var(--faint); font-size: 11px; font-weight: 400; white-space: nowrap }
  label input { color: var(--ink); font-size: 13px }
}

.trend { display: grid; grid-template-columns: minmax(0, 1fr) 48px auto 40px 46px; align-items: center; gap: 5px 6px }

.months {
  display: grid;
  grid-template-columns: repeat(6, 1fr);
  gap: 4px;

  label { gap: 1px; font-size: 11px; font-weight: 400 }
  input { font-size: 13px }
}

.curve {
  --plot-height: 76px;
  --gutter: 42px;
  margin-top: 3px;
  padding: 8px 8px 8px var(--gutter);
  border: 1px solid var(--rule);
  border-radius: var(--radius);
  background: var(--sheet);
}
