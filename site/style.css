@import "stet/look";
@palette { color: #f2b544; gray: cool }

html, body { height: 100%; overflow: hidden; background: #0b1420; }
main { color: #f6efe0; font-variant-numeric: tabular-nums; user-select: none; }
canvas { position: fixed; inset: 0; width: 100%; height: 100%; touch-action: none; }
canvas:focus-visible { outline-offset: -3px; }
main > .alert { position: fixed; margin: 1rem; }

h1, h2, p { margin: 0; }
h1 { font: 600 clamp(1.2rem, 2.3vw, 2.2rem) / 1.2 Georgia, "Times New Roman", serif; }
h2 { font-size: 0.7rem; letter-spacing: 0.06em; text-transform: uppercase; color: var(--tone, #b9c9d6); }
small { display: block; font-size: 0.75rem; color: #d2dce4; }
section { padding: 0.5rem 0.7rem; border-radius: 0.5rem; background: #0b1420c4; white-space: nowrap; }

/* Clicks pass through the panels to the picture, except on a card or a button. */
header, .posts { position: fixed; pointer-events: none; }
header button, .posts section { pointer-events: auto; }

header { inset: 1rem 1.2rem auto; display: flex; justify-content: space-between; align-items: start; gap: 1rem; }
header::before {
  content: "";
  position: fixed;
  inset: 0;
  z-index: -1;
  background: radial-gradient(58vw 30vh at top left, #0b2440d0, #0b244000);
}
.story { display: grid; justify-items: start; gap: 0.3rem; text-shadow: 0 1px 6px #0b1420; }
#keys { display: none; }
canvas:focus-visible ~ header #keys { display: block; }
.story p { font-size: clamp(0.9rem, 1.25vw, 1.2rem); }
.figures { display: flex; flex: none; gap: 0.4rem; }
.figures section { min-width: 6rem; }
.figures strong { display: block; font-size: 1.5rem; line-height: 1.3; }
.figures progress { display: block; width: 100%; height: 0.3rem; margin-top: 0.4rem; }
#grains strong { color: #ffd970; }

/* This box is as wide as the cross-section, and its columns line up with the weak spots. */
.posts {
  inset: auto 0 0.5rem;
  width: min(100vw, 100vh * 180 / 84);
  margin-inline: auto;
  display: grid;
  grid-template-columns: 24.2% 10% 8.3% repeat(4, 10%);
}
.posts section { margin-inline: 2px; padding: 0.35rem 0.45rem 0.45rem; border-top: 2px solid var(--tone, #b9c9d6); }
.posts p { font-size: 0.85rem; line-height: 1.2; }
.posts .urgent { background: #5a1c10e0; }
.posts footer { display: flex; gap: 3px; margin-top: 0.25rem; }
.posts button { flex: auto; min-width: 0; min-height: 1.8rem; height: auto; padding: 0 0.2rem; font-size: 0.8rem; }

/* A narrow card has no room for four buttons in a row. */
.posts section { container-type: inline-size; }
@container (min-width: 4.5rem) and (max-width: 6.7rem) {
  .posts footer:has(.fill) { display: grid; grid-template-columns: 1fr 1fr; }
}

/* A tooltip may lie over a button or a tunnel, so the pointer goes through it. */
.floating-panel { pointer-events: none; }

/* Each weak spot has the color that its tunnel is lit in. */
#crest { grid-column: 2; }
.at-toe { --tone: #ffad45; grid-column: 4; }
.at-post { --tone: #40daff; }
.at-molehill { --tone: #ff8fc8; }
.at-stump { --tone: #95f97c; }

@media (max-width: 1000px), (max-height: 480px) {
  .posts { width: min(100vw - 0.5rem, 46rem); grid-template-columns: repeat(5, minmax(0, 1fr)); }
  #crest, .at-toe { grid-column: auto; }
}

@media (max-height: 480px) {
  header { inset: 0.4rem 0.6rem auto; }
  .story > small { display: none; }
  .posts section { padding-block: 0.1rem 0.2rem; line-height: 1.2; }
  .figures section { padding-block: 0.2rem; }
  .figures strong { font-size: 1rem; }
  .posts { bottom: 0.2rem; }
}

@media (max-width: 640px) and (orientation: portrait) {
  header { inset-inline: 0.6rem; flex-direction: column; align-items: stretch; }
  .story p { min-height: 2lh; }
  .story > small { display: none; }
  .figures section { flex: auto; }
  #river small { white-space: normal; }
  .posts section { padding-inline: 0.25rem; white-space: normal; }
  .posts h2 { font-size: 0.65rem; letter-spacing: 0; text-transform: none; white-space: nowrap; }
  .posts p { min-height: 2lh; font-size: 0.75rem; }
  .posts small { font-size: 0.65rem; }
  .posts footer { flex-direction: column; }
  .posts button { min-height: 2.2rem; }
}
