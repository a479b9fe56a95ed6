@import "stet/look";
@palette { color: #f2b544; gray: cool }

/* Every window gets just one of five layouts.

     wide      over 1000 wide, and over 480 high     roomy
     tablet    761 to 1000 wide, and over 760 high   roomy
     phone     upright, and up to 640 wide           compact
     short     any other that's up to 480 high       compact
     small     all the rest                          compact

   The rules that they all share come first. The media blocks only add to those, and no block
   undoes another. src/page/windows.tests tries both sides of each size above. */

html, body { height: 100%; background: #0b1420; }
main { color: #f6efe0; font-variant-numeric: tabular-nums; user-select: none; }
canvas { position: fixed; inset: 0; width: 100%; height: 100%; touch-action: none; }
canvas:focus-visible { outline-offset: -3px; }
main > .alert { position: fixed; margin: 1rem; }

/* The panels take the rows that they need, and the cross-section is drawn in the room between them.
   If that leaves it less than 5rem, the page scrolls. */
main { height: 100%; display: grid; grid-template: max-content minmax(5rem, 1fr) max-content / 100%; }
.room { grid-row: 2; }

h1, h2, p { margin: 0; }
h1 { font: 600 var(--title-size) / 1.2 Georgia, "Times New Roman", serif; }
h2 { font-size: 0.7rem; letter-spacing: 0.06em; text-transform: uppercase; color: var(--tone, #b9c9d6); }
small { display: block; font-size: 0.75rem; color: #d2dce4; }
section { border-radius: 0.5rem; background: #0b1420c4; }

/* Clicks pass through the panels to the picture, except on a card or a button. */
header, .cards { position: relative; isolation: isolate; pointer-events: none; }
header button, .cards section { pointer-events: auto; }

/* A tooltip may lie over a button or a tunnel, so the pointer goes through it. */
.floating-panel { pointer-events: none; }

/* Each layout's `--header` keeps room for its longest news and its hints, so that the picture stays
   still as the words change. A header that needs more, as on the narrowest phones, takes it. */
header { min-height: var(--header); display: flex; justify-content: space-between; }

/* This darkens the sky behind the words. */
header::before { content: ""; z-index: -1; }
.story { text-shadow: 0 1px 6px #0b1420; }
#keys { display: none; }
canvas:focus-visible ~ header #keys { display: block; }

.figures { flex: none; }
.figures section { white-space: nowrap; }
.figures strong { display: block; }
.figures progress { display: block; width: 100%; }
#grains strong { color: #ffd970; }

.cards { grid-row: 3; display: grid; justify-content: end; }
.cards section { margin-inline: 2px; border-top: 2px solid var(--tone, #b9c9d6); }
.cards p { line-height: 1.2; }
.cards .urgent { background: #5a1c10e0; }
.cards footer { display: flex; gap: 3px; margin-top: 0.25rem; }
.cards button { flex: auto; min-width: 0; min-height: 1.8rem; height: auto; }

/* Each weak spot has the color that its tunnel is lit in. */
.at-toe { --tone: #ffad45; }
.at-post { --tone: #40daff; }
.at-molehill { --tone: #ff8fc8; }
.at-stump { --tone: #95f97c; }

/* Wide: each card stands under its place, as nearly as a card's least width allows. */
@media (width > 1000px) and (height > 480px) {
  .cards {
    /* The camera keeps 180 by 62 cells in view, and this has to agree with `camera_for` in
       src/picture/staging.stet. */
    --shape: 180 / 62;

    /* About how wide the cross-section is drawn, given about how high the cards are. */
    --cards-height: 6.5rem;
    --span: min(100vw, (100vh - var(--header) - var(--cards-height)) * var(--shape));

    /* These come from src/layout.stet. The weak spots are 18 cells apart, and the middle of the
       four is 60 cells to the right of the crest's, and 22.5 to the right of the window's. */
    --between-spots: var(--span) * 0.1;
    --crest-to-spots: var(--span) * 0.333;
    --middle-to-spots: var(--span) * 0.125;

    /* A card needs 8rem for the night's four buttons. Two cards lie on each side of the spots'
       middle, so two and a half, with the gap, reach from there to the crest's. */
    --card: max(var(--between-spots), 8rem);
    --gap: max(var(--crest-to-spots) - var(--card) * 2.5, 0px);
    padding-right: calc(50vw - var(--middle-to-spots) - var(--card) * 2);
    grid-template-columns: var(--card) var(--gap) repeat(4, var(--card));
  }
  .at-toe { grid-column: 3; }
}

/* All but wide: the five cards share a row evenly. */
@media (width <= 1000px), (height <= 480px) {
  .cards { width: min(100% - 0.5rem, 46rem); margin-inline: auto; grid-template-columns: repeat(5, minmax(0, 1fr)); }
}

/* Roomy: the title, the news and the buttons are on the left, and the figures are beside them. */
@media (width > 1000px) and (height > 480px), (width > 760px) and (height > 760px) {
  header { --title-size: clamp(1.2rem, 2.3vw, 2.2rem); padding: 1rem 1.2rem 0; align-items: start; gap: 1rem; }
  header::before { position: fixed; inset: 0; background: radial-gradient(58vw 30vh at top left, #0b2440d0, #0b244000); }
  .story { display: grid; justify-items: start; gap: 0.3rem; }
  .story p { font-size: clamp(0.9rem, 1.25vw, 1.2rem); }
  #keys { position: absolute; right: 1.2rem; bottom: 0.25rem; }
  .figures { display: flex; gap: 0.4rem; }
  .figures section { min-width: 6rem; padding: 0.5rem 0.7rem; }
  .figures strong { font-size: 1.5rem; line-height: 1.3; }
  .figures progress { height: 0.3rem; margin-top: 0.4rem; }
  .cards { padding-bottom: 0.5rem; }
  .cards section { padding: 0.35rem 0.45rem 0.45rem; }
  .cards p { font-size: 0.85rem; }
  .cards button { padding: 0 0.2rem; font-size: 0.8rem; }

  /* Wide: the title and the news grow with the window, so their height does too. */
  @media (width > 1000px) {
    main { --header: clamp(10.25rem, 12.5vw, 11.5rem); }
  }

  /* Tablet: the figures leave the words a narrow column, where they take more lines. */
  @media (width <= 1000px) {
    main { --header: 15rem; }
  }
}

/* Compact: the title and the buttons come first, then the news, and then a strip of figures. */
@media (width <= 760px), (width <= 1000px) and (height <= 760px), (height <= 480px) {
  header { --title-size: 0.95rem; padding: 0.15rem 0.375rem 0; flex-direction: column; align-items: stretch; gap: 0.2rem; }
  header::before { position: absolute; inset: 0 0 -2rem; background: linear-gradient(#0b2440d0 50%, #0b244000); }
  .story { display: flex; flex-wrap: wrap; align-items: center; gap: 0.15rem 0.5rem; }
  .story p, .story > small { order: 1; width: 100%; line-height: 1.2; }
  .story p { font-size: 0.85rem; }
  .story .row { gap: 0.25rem; }
  .story button { padding-inline: 0.4rem; }
  .figures { display: grid; grid-template-columns: 4fr 5fr 4fr; gap: 4px; }
  .figures section { min-width: 0; line-height: 1.2; }
  .figures strong { font-size: 0.9rem; line-height: 1.2; }
  .figures progress { height: 0.2rem; margin-top: 0.1rem; }

  /* The cards keep room for words that take a second line, so that the picture stays still. */
  .cards { min-height: 5.375rem; padding-bottom: 0.2rem; }
  .cards section { line-height: 1.2; }
  .cards p { font-size: 0.75rem; }
  .cards button { padding: 0; font-size: 0.75rem; }

  /* Phone: the buttons get a row of their own, the news wraps, and each figure is a column. */
  @media (width <= 640px) and (orientation: portrait) {
    main { --header: 13.75rem; }
    .story > small { display: none; }
    .story .row { width: 100%; }
    .figures section { padding: 0.15rem 0.25rem; }
    .figures h2 { letter-spacing: 0; }
    #river small { white-space: normal; text-wrap: balance; }
    .cards section { margin-inline: 1px; padding: 0.1rem 0.15rem 0.2rem; }
    .cards h2 { font-size: 0.65rem; letter-spacing: 0; text-transform: none; }
    .cards p { min-height: 2lh; }
    .cards small { font-size: 0.65rem; }

    /* The day's three buttons and the night's four share the same height. */
    .cards footer { flex-direction: column; height: clamp(7.25rem, 21vh, 9.5rem); }
    .cards button { min-height: 0; }
  }

  /* Short and small: the title and the buttons share a row, and each figure has two lines. */
  @media (width > 640px), (orientation: landscape) {
    /* 7rem holds that row, two lines of news and the figures, and each hint takes 17 pixels more. */
    main { --header: calc(7rem + var(--hints) * 1.0625rem); }
    .figures section { display: flex; flex-wrap: wrap; align-content: start; align-items: baseline; gap: 0 0.4rem; padding: 0.15rem 0.35rem; }

    /* This is the break between a figure's two lines. */
    .figures section::before { content: ""; order: 1; width: 100%; }
    .figures small, .figures progress { order: 2; }
    .cards section { padding: 0.1rem 0.25rem 0.2rem; }

    /* Small: there's a hint for the pointer, and one for the keyboard. */
    @media (height > 480px) {
      main { --hints: 2; }
    }

    /* Short: there's only the keyboard's, and a touch screen keeps no line free for that. */
    @media (height <= 480px) {
      .story > small { display: none; }
      @media (hover: hover) { main { --hints: 1; } }
      @media (hover: none) { main { --hints: 0; } }
    }
  }
}
