.verdict {
  display: grid;
  gap: 3px;

  h2 { font: 600 clamp(23px, 2.3vw, 32px) / 1.15 var(--font-heading) }
  em { color: var(--dry); font-style: normal; white-space: nowrap }
}

#reason { color: var(--faint) }
.standing { display: flex; flex-wrap: wrap; align-items: center; gap: 6px 12px; min-height: 30px }

#standing {
  display: flex;
  align-items: center;
  gap: 6px;

  svg { flex: none; color: var(--late) }
  &.broken svg { color: var(--dry) }
}

/* This has room for its longest sentence, so that the charts stay still as the cursor moves. */
.question {
  display: flex;
  align-items: center;
  gap: 8px;
  min-height: 42px;
  line-height: 1.3;

  > button { flex: none; width: auto; font-weight: 600 }
}

#waiting {
  --plot-height: clamp(165px, 100vh - 735px, 280px);
  position: relative;
  border-block: 1px solid var(--rule);

  .zero { border-color: var(--faint) }
}

#one-more-week {
  --plot-height: 38px;
  border-bottom: 1px solid var(--faint);

  .bars { fill-opacity: 0.55 }
}

.unsafe { position: absolute; inset-block: 0; background: color-mix(in srgb, var(--dry) 11%, transparent) }

.deadline {
  position: absolute;
  inset-block: 0;
  border-right: 2px solid var(--ink);

  span {
    position: absolute;
    right: 0;
    bottom: 6px;
    padding: 2px 7px;
    border-radius: 4px 0 0 4px;
    background: var(--ink);
    color: var(--sheet);
    font-size: 11px;
    font-weight: 600;
    white-space: nowrap;
  }

  &.early span { right: auto; left: 100%; border-radius: 0 4px 4px 0 }
}

.safety {
  position: absolute;
  top: calc(50% + 14px);
  right: 0;
  color: var(--faint);
  font-size: 11px;
  line-height: 1.25;
  text-align: right;
  white-space: pre-line;

  &.broken { color: var(--dry) }
}

@media (width < 720px) {
  .question { flex-direction: column; align-items: start; gap: 4px; min-height: 94px; padding-top: 8px }
  #waiting .readout { align-items: start; min-height: 50px }
  .deadline span { padding-inline: 4px; font-size: 10px }
  .safety { top: 26px }
}
