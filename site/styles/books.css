.books {
  display: flex;
  flex-wrap: wrap;
  gap: 24px 36px;
  padding-inline: 10px;

  section { display: grid; flex: 1 1 440px; grid-template-columns: minmax(0, 1fr); align-content: start; gap: 6px; min-width: 0 }
  header { display: flex; flex-wrap: wrap; align-items: center; justify-content: space-between }
  h2 { font: 600 19px/32px var(--font-heading) }
  p { color: var(--faint); font-size: 12px }
  table { font-size: 12px; font-variant-numeric: tabular-nums }
  th, td { height: 29px; padding: 0 7px; font-size: 12px }
}

#season-book {
  td:first-child { white-space: normal }
  tbody tr:last-child td { font-weight: 700 }
}

#winter-book { flex-basis: 340px }

#feed-book {
  flex-basis: 520px;

  .winter-begins { display: block; font-size: 10px; font-weight: 700; line-height: 1.2 }
  tr:has(.winter-begins) td { padding-block: 4px; border-top: 2px solid var(--ink); vertical-align: bottom }
}

/* On a phone, this leaves room for the last two columns, which are where hunger shows. */
@media (width < 520px) {
  .books { padding-inline: 0 }
  #feed-book :is(th, td) { padding-inline: 3px; font-size: 11px; line-height: 1.2; white-space: normal }
}
