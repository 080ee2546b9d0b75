/* Every band has the same three columns, so a week lines up from the top of the stack to the bottom. */
.charts {
  padding: 0 14px 10px;
  border: 1px solid var(--rule);
  border-radius: 10px;
  background: var(--sheet);
  font-size: 13px;
  font-variant-numeric: tabular-nums;
}

.band {
  display: grid;
  grid-template-columns: 160px minmax(0, 1fr) 216px;
  --plot-height: 54px;
  --gutter: 50px;
}

#grass { --plot-height: 94px }
#unfed { --plot-height: 26px }
#hay, #unfed, #head, #cash { border-top: 1px solid var(--rule) }

.band-title {
  align-self: center;
  font: 600 13px/1.25 var(--font-sans);
  letter-spacing: 0;

  small { display: block; color: var(--faint); font-size: 11px; font-weight: 400; white-space: pre-line }
}

.plot {
  position: relative;
  min-height: var(--plot-height);
  touch-action: pan-y;
  user-select: none;

  > svg { position: absolute; inset: 0; width: 100%; height: 100%; overflow: visible }
}

.cursor { position: absolute; inset-block: 0; background: color-mix(in srgb, var(--ink) 10%, transparent) }
.rain { position: absolute; inset-block: 0; border-left: 1px solid; opacity: 0.35 }
.plot-note { position: absolute; inset: 0 6px; align-content: center; color: var(--faint); font-size: 11px; line-height: 1.1 }

/* A line's depth goes from 0 at the top of its plot to 1 at the bottom, and its label from just
   under it to just over it. So the labels stay inside the chart, and evenly spaced. One that's too
   long for the gutter runs on into the plot. */
.gridline {
  position: absolute;
  top: calc(100% * var(--depth));
  inset-inline: 0;
  margin-top: -1px;
  border-top: 1px dotted var(--rule);

  span {
    position: absolute;
    top: calc(1px - (1em + 2px) * var(--depth));
    left: calc(-1 * var(--gutter));
    min-width: calc(var(--gutter) - 5px);
    color: var(--faint);
    font-size: 10px;
    line-height: 1;
    text-align: right;
    white-space: nowrap;
  }

  &.zero { border-top-style: solid }
}

/* The dashes let one future show through another where they run together. */
.line { fill: none; stroke: currentColor; stroke-width: 2.25; stroke-linejoin: round; vector-effect: non-scaling-stroke }
.line.future-late { stroke-dasharray: 8 4 }
.line.future-soon { stroke-dasharray: 3 3 }
.bars { fill: currentColor }
.reserve { fill: var(--straw); fill-opacity: 0.24 }

.readout {
  display: grid;
  grid-template-columns: repeat(3, minmax(0, 1fr));
  align-items: center;
  gap: 0;
  margin: 0;
  text-align: right;
  white-space: nowrap;

  dd { margin: 0; font-weight: 600 }
}

#axis {
  position: sticky;
  z-index: 3;
  top: 0;
  border-bottom: 1px solid var(--faint);
  background: var(--sheet);
  --plot-height: 44px;
}

/* A control that's scrolled into view has to clear the axis, which is tallest on a phone. */
.charts > :not(#axis) :is(button, input) { scroll-margin-top: 100px }

.month {
  position: absolute;
  bottom: 0;
  padding-left: 4px;
  border-left: 1px solid var(--faint);
  color: var(--faint);
  font-size: 11px;
  line-height: 18px;
}

.rain-cloud { position: absolute; top: 3px; margin-left: 3px; font-size: 14px }

.key {
  margin-left: 10px;
  border-bottom: 2px solid;
  font-size: 12px;
  line-height: 1.25;
  white-space: nowrap;

  small { display: block; color: var(--faint); font-size: 10px; white-space: normal }
  &.future-late { border-bottom-style: dashed }
  &.future-soon { border-bottom-style: dotted }
}

/* This is inset so that the middle of its thumb stops on the middle of each week's column. */
.week-slider {
  --thumb: 16px;
  --thumb-color: var(--ink);
  position: absolute;
  top: 0;
  left: calc(50% / var(--weeks) - var(--thumb) / 2);
  width: calc(100% - 100% / var(--weeks) + var(--thumb));
  max-width: none;
  height: 26px;
  min-height: 0;
  margin: 0;
  padding: 0;
  appearance: none;
  background: none;
  cursor: ew-resize;

  /* It would jump to a finger that's only scrolling. The plot under it follows one that isn't. */
  @media (pointer: coarse) { pointer-events: none }

  &::-webkit-slider-runnable-track { height: auto; background: none }
  &::-moz-range-track { background: none }

  &::-webkit-slider-thumb {
    width: var(--thumb);
    height: var(--thumb);
    margin: 0;
    border: 2px solid var(--sheet);
    border-radius: 50%;
    appearance: none;
    background: var(--thumb-color);
    box-shadow: 0 0 0 1px var(--thumb-color);
  }

  &::-moz-range-thumb {
    box-sizing: border-box;
    width: var(--thumb);
    height: var(--thumb);
    border: 2px solid var(--sheet);
    border-radius: 50%;
    background: var(--thumb-color);
    box-shadow: 0 0 0 1px var(--thumb-color);
  }
}

/* Beside a plot, a title leaves the gutter to the labels. */
@media (width >= 720px) {
  .band:has(.gridline) .band-title { margin-right: calc(var(--gutter) + 2px) }
}

@media (width < 900px) {
  .month { padding-left: 2px; font-size: 10px }
}

/* On a phone, a band's title and figures go above its plot. The last month's name needs the margin
   on the right. */
@media (width < 720px) {
  .charts { padding-inline: 10px }
  .band { grid-template-columns: minmax(0, 1fr) 200px; padding-top: 6px; row-gap: 3px; --gutter: 40px }
  .band > .plot { grid-area: 2 / 1 / 3 / 3; margin-inline: var(--gutter) 10px }
  .key { margin-left: 5px }
}
