#calendar { border-bottom: 1px solid var(--faint) }

.toolbar {
  display: flex;
  flex-wrap: wrap;
  align-items: center;
  gap: 4px 6px;
  padding: 6px 0 3px;

  h3 { width: 154px; font: 600 13px var(--font-sans) }
  button { height: 24px; min-height: 0; padding: 0 8px 0 5px; gap: 3px; font-size: 12px }
  p { margin-left: 6px; color: var(--faint); font-size: 11px }

  @media (width < 720px) {
    h3 { width: 100% }
    button { height: 32px }
    p { margin-left: 0 }
  }
}

.lane {
  --plot-height: 26px;

  .band-title { display: flex; align-items: center; justify-content: start; gap: 5px; min-width: 0; font-weight: 400 }
  .band-title svg { flex: none; color: var(--faint) }
  .band-title span { text-decoration: underline dotted var(--faint); text-underline-offset: 3px }
  .plot { background: linear-gradient(var(--rule), var(--rule)) center / 100% 2px no-repeat }
  .week-slider { --thumb-color: var(--straw); pointer-events: none }
  &.weighed .band-title { font-weight: 600 }
  &.weighed .week-slider { --thumb-color: var(--ink) }

  /* "none needed" is wider than its column, and takes two lines. */
  .readout dd { padding-left: 3px; font-size: 12px; font-weight: 400; line-height: 1; white-space: normal; overflow-wrap: anywhere }
}

/* A week can be narrower than the dot or far wider, so just a box round the dot takes a press. */
.dot-handle {
  position: absolute;
  inset-block: 0;
  pointer-events: none;
  cursor: ew-resize;

  &::before { content: ""; position: absolute; inset: 0 calc(50% - 11px); pointer-events: auto }
}

/* A label beside a week's column. Past the middle, it's flipped to the other side. */
.tag {
  position: absolute;
  inset-block: 0;
  pointer-events: none;

  span {
    position: absolute;
    top: 5px;
    left: calc(50% + 11px);
    padding: 0 3px;
    border-radius: 3px;
    background: var(--sheet);
    font-size: 11px;
    line-height: 16px;
    white-space: nowrap;
  }

  &.flipped span { right: calc(50% + 11px); left: auto }
}
