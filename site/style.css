@import "stet/look";
@import "./styles/charts.css";
@import "./styles/calendar.css";
@import "./styles/waiting.css";
@import "./styles/pastures.css";
@import "./styles/books.css";
@import "./styles/settings.css";

@palette { color: #9a5b24; gray: warm; buttons: ink }

:root {
  --font-size: 14px;
  --font-heading: "Iowan Old Style", "Palatino Linotype", Palatino, Georgia, serif;
  --radius: 6px;
  --spacing: 3.5px;

  --paper: light-dark(#f5efe2, #191612);
  --sheet: light-dark(#fffdf7, #221e19);
  --ink: light-dark(#2d261c, #f0e8d9);
  --faint: light-dark(#706553, #ab9f8b);
  --rule: light-dark(#e4dac5, #3b342a);
  --soon: light-dark(#1d68b0, #6db3f2);
  --late: light-dark(#3b7f45, #86c98a);
  --dry: light-dark(#c04a17, #f58a55);
  --straw: light-dark(#c9a23f, #b89543);

  /* Stet's own parts take their colors from these. */
  --background: var(--sheet);
  --card: var(--sheet);
  --border: var(--rule);
}

html, body { background: var(--paper); color: var(--ink) }
h1, h2, h3, p { margin: 0 }

.future-soon { color: var(--soon) }
.future-late { color: var(--late) }
.future-dry { color: var(--dry) }

/* A note that stops nothing, but that she shouldn't miss: an odd entry, a short pasture, or the extra hay that waiting takes. */
.caution { padding-left: 8px; border-left: 3px solid var(--straw); overflow-wrap: anywhere }

.masthead {
  display: flex;
  align-items: center;
  gap: 4px 14px;
  min-height: 48px;
  padding: 0 20px;
  border-bottom: 1px solid var(--rule);

  h1 { display: flex; align-items: center; gap: 8px; font-size: 20px; white-space: nowrap }
  .tools { display: flex; margin-left: auto }
  h1 svg { color: var(--dry) }
  > p { overflow: hidden; color: var(--faint); text-overflow: ellipsis; white-space: nowrap }
}

main { display: grid; grid-template-columns: minmax(0, 1fr); gap: 28px 20px; max-width: 1900px; margin: auto; padding: 12px 20px 40px }
.answer { display: grid; grid-template-columns: minmax(0, 1fr); align-content: start; gap: 8px }

/* Where there's room, the assumptions stay beside the charts that they change. */
@media (width >= 1240px) {
  main { grid-template-columns: minmax(0, 1fr) 320px }

  .assumptions {
    position: sticky;
    top: 12px;
    grid-area: 1 / 2 / 3 / 3;
    align-self: start;
    max-height: calc(100vh - 24px);
    overflow-y: auto;
    scrollbar-width: thin;

    /* Scrolling clips what's outside, and the topic's focus ring reaches 8 pixels out. */
    margin-inline: -5px;
    padding: 0 8px 8px;
  }
}

@media (width < 720px) {
  .masthead { padding-inline: 10px }
  main { padding-inline: 10px }
}
