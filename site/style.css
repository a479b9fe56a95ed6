@import "stet/look";
@palette { color: #f2b544; gray: cool }

html, body { height: 100%; background: #0b1420; }
main { color: #f6efe0; font-variant-numeric: tabular-nums; user-select: none; }
canvas { position: fixed; inset: 0; width: 100%; height: 100%; touch-action: none; }
canvas:focus-visible { outline-offset: -3px; }
main > .alert { position: fixed; margin: 1rem; }

/* The panels take the rows that they need, and the cross-section is drawn in the room between them.
   If that leaves too little, the page scrolls. */
main { height: 100%; display: grid; grid-template: max-content minmax(5rem, 1fr) max-content / 100%; }
.room { grid-row: 2; }

h1, h2, p { margin: 0; }
h1 { font: 600 clamp(1.2rem, 2.3vw, 2.2rem) / 1.2 Georgia, "Times New Roman", serif; }
h2 { font-size: 0.7rem; letter-spacing: 0.06em; text-transform: uppercase; color: var(--tone, #b9c9d6); }
small { display: block; font-size: 0.75rem; color: #d2dce4; }
section { padding: 0.5rem 0.7rem; border-radius: 0.5rem; background: #0b1420c4; white-space: nowrap; }

/* Clicks pass through the panels to the picture, except on a card or a button. */
header, .cards { position: relative; isolation: isolate; pointer-events: none; }
header button, .cards section { pointer-events: auto; }

/* The header keeps enough height for the longest news and the hints, so that the picture stays still. */
main { --header: clamp(10.25rem, 12.5vw, 11.5rem); }
header { min-height: var(--header); padding: 1rem 1.2rem 0; display: flex; justify-content: space-between; align-items: start; gap: 1rem; }
header::before {
  content: "";
  position: fixed;
  inset: 0;
  z-index: -1;
  background: radial-gradient(58vw 30vh at top left, #0b2440d0, #0b244000);
}
.story { display: grid; justify-items: start; gap: 0.3rem; text-shadow: 0 1px 6px #0b1420; }
#keys { display: none; position: absolute; right: 1.2rem; bottom: 0.25rem; }
canvas:focus-visible ~ header #keys { display: block; }
.story p { font-size: clamp(0.9rem, 1.25vw, 1.2rem); }
.figures { display: flex; flex: none; gap: 0.4rem; }
.figures section { min-width: 6rem; }
.figures strong { display: block; font-size: 1.5rem; line-height: 1.3; }
.figures progress { display: block; width: 100%; height: 0.3rem; margin-top: 0.4rem; }
#grains strong { color: #ffd970; }

/* The columns line up with the weak spots, as nearly as a card's least width allows. `--span` is
   about the cross-section's width. */
.cards {
  --span: min(100vw, (100vh - var(--header) - 6.5rem) * 180 / 62);
  --card: max(var(--span) * 0.1, 8rem);
  --gap: max(var(--span) * 0.333 - var(--card) * 2.5, 0px);
  grid-row: 3;
  padding: 0 calc(50vw - var(--span) * 0.125 - var(--card) * 2) 0.5rem 0;
  display: grid;
  justify-content: end;
  grid-template-columns: var(--card) var(--gap) repeat(4, var(--card));
}
.cards section { margin-inline: 2px; padding: 0.35rem 0.45rem 0.45rem; border-top: 2px solid var(--tone, #b9c9d6); white-space: normal; }
.cards p { font-size: 0.85rem; line-height: 1.2; }
.cards .urgent { background: #5a1c10e0; }
.cards footer { display: flex; gap: 3px; margin-top: 0.25rem; }
.cards button { flex: auto; min-width: 0; min-height: 1.8rem; height: auto; padding: 0 0.2rem; font-size: 0.8rem; }

/* A tooltip may lie over a button or a tunnel, so the pointer goes through it. */
.floating-panel { pointer-events: none; }

/* Each weak spot has the color that its tunnel is lit in. */
.at-toe { --tone: #ffad45; grid-column: 3; }
.at-post { --tone: #40daff; }
.at-molehill { --tone: #ff8fc8; }
.at-stump { --tone: #95f97c; }

@media (max-width: 1000px), (max-height: 480px) {
  main { --header: 15rem; }
  .cards { width: min(100% - 0.5rem, 46rem); margin-inline: auto; padding-right: 0; grid-template-columns: repeat(5, minmax(0, 1fr)); }
  .at-toe { grid-column: auto; }
}

/* In a small window, the title and the buttons share a row, and the figures are a strip. */
@media (max-width: 760px), (max-width: 1000px) and (max-height: 760px), (max-height: 480px) {
  main { --header: 9.125rem; }
  header { padding: 0.15rem 0.375rem 0; flex-direction: column; align-items: stretch; gap: 0.2rem; }
  header::before { position: absolute; bottom: -2rem; background: linear-gradient(#0b2440d0 50%, #0b244000); }
  h1 { font-size: 0.95rem; }
  .story { display: flex; flex-wrap: wrap; align-items: center; gap: 0.15rem 0.5rem; }
  .story p, .story > small { order: 1; width: 100%; line-height: 1.2; }
  .story p { font-size: 0.85rem; }
  .story .row { gap: 0.25rem; }
  .story button { padding-inline: 0.4rem; }
  #keys { position: static; }
  .figures { display: grid; grid-template-columns: 4fr 5fr 4fr; gap: 4px; }
  .figures section { display: flex; flex-wrap: wrap; align-content: start; align-items: baseline; gap: 0 0.4rem; }
  .figures section { min-width: 0; padding: 0.15rem 0.35rem; line-height: 1.2; }
  .figures strong { font-size: 0.9rem; line-height: 1.2; }
  .figures section::before { content: ""; order: 1; width: 100%; }
  .figures small, .figures progress { order: 2; }
  .figures progress { height: 0.2rem; margin-top: 0.1rem; }
  .cards { min-height: 5.375rem; padding-bottom: 0.2rem; }
  .cards section { padding: 0.1rem 0.25rem 0.2rem; line-height: 1.2; }
  .cards p { font-size: 0.75rem; }
  .cards button { padding: 0; font-size: 0.75rem; }
}

@media (max-height: 480px) {
  main { --header: 8.0625rem; }
  .story > small { display: none; }
}

/* A phone keeps no line free for the keyboard's hint. */
@media (max-height: 480px) and (hover: none) {
  main { --header: 7rem; }
}

@media (max-width: 640px) and (orientation: portrait) {
  main { --header: 13.75rem; }
  .story > small { display: none; }
  .story .row { width: 100%; }
  .figures section { display: block; padding-inline: 0.25rem; }
  .figures h2 { letter-spacing: 0; }
  #river small { white-space: normal; text-wrap: balance; }
  .cards section { margin-inline: 1px; padding-inline: 0.15rem; }
  .cards h2 { font-size: 0.65rem; letter-spacing: 0; text-transform: none; }
  .cards p { min-height: 2lh; }
  .cards small { font-size: 0.65rem; }
  .cards footer { flex-direction: column; height: clamp(7.25rem, 21vh, 9.5rem); }
  .cards button { min-height: 0; }
}
