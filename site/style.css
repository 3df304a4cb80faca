@import "stet/look";
@palette { color: #b4501f; gray: warm }

/* This has four sections: the sizes that the others go by, how each part looks, the controls, and
   the layouts.

   The controls are narrow in a window up to 760 pixels wide, and wide in any other.
   The layout places the hint, the headline, a toast and a card. A window has just one of these:

   Layout         Window                          Hint             Headline         Toast
   Large          1000 or wider, and over 500     under masthead   top right        under masthead
                  high
   Sideways       any other that's wider than     beside masthead  under masthead,  beside masthead
                  it's high                                        or beside it
   Upright phone  upright, and up to 760 wide     above toolbar    under masthead   above toolbar
   Tablet         the rest                        above toolbar    under masthead,  above toolbar
                                                                   or top right

   A card is at the top right with the wide controls, and above the toolbar with the narrow ones. */

/* ## Sizes */

:root {
  --font-heading: "Iowan Old Style", Palatino, Georgia, serif;
  --radius: 10px;
  --paper: #fff8ea;
  --ink: #3a2617;

  /* Panels keep --side from the window's sides, and --space from its top, its foot and each other.
     Any other small number in a sum is a gap that was chosen by eye. */
  --side: 10px;
  --space: 8px;

  /* These are measured, on a touch screen, so change them if what's in the part changes. */
  --button-size: 44px;
  --masthead-width: 462px; /* With its longest date, on hatching day. */
  --masthead-height: 32px;
  --narrow-masthead-height: 37px; /* The progress bar has a line of its own. */
  --narrowest-masthead-height: 54px; /* So has the date. */
  --toast-height: 47px; /* With two lines. */
  --zoom-buttons-width: 112px; /* With their margin. */

  --whole-wall-width: 124px;
  --toolbar-padding: 4px;
  --toolbar-gap: 2px;
  --toolbar-height: calc(var(--button-size) + 2 * var(--toolbar-padding));

  /* How far each is from the window's edge, on the side where that part is. */
  --under-masthead: calc(var(--space) + var(--masthead-height));
  --under-narrow-masthead: calc(var(--space) + var(--narrow-masthead-height) + 7px);
  --under-narrowest-masthead: calc(var(--space) + var(--narrowest-masthead-height) + 6px);
  --beside-masthead: calc(var(--side) + var(--masthead-width) + var(--space));
  --beside-whole-wall: calc(var(--side) + var(--whole-wall-width) + var(--space));
  --above-toolbar: calc(var(--space) + var(--toolbar-height));
  --above-two-row-toolbar: calc(var(--above-toolbar) + var(--toolbar-gap) + var(--button-size) + 2px);

  /* A card keeps between these, and scrolls if it's too long for that. */
  --card-top: calc(var(--under-masthead) + 18px);
  --card-bottom: calc(var(--above-toolbar) + var(--space));
}

/* ## How each part looks */

html, body { margin: 0; height: 100%; overflow: hidden; background: #e8c9a0; }
.garden { position: fixed; inset: 0; touch-action: none; user-select: none; cursor: crosshair; }
canvas { position: fixed; inset: 0; width: 100%; height: 100%; outline: 0; }
.cross { position: fixed; z-index: 2; translate: -50% -50%; width: 26px; height: 26px; color: #fff; filter: drop-shadow(0 0 1px #000) drop-shadow(0 0 1px #000); pointer-events: none; }

.panel {
  position: fixed;
  color: var(--ink);
  background: color-mix(in srgb, var(--paper) 94%, transparent);
  border-radius: 14px;
  box-shadow: 0 2px 12px #3a261748;
}

.no-gpu { top: 1rem; left: 1rem; padding: 1rem; }
.swatch { display: inline-block; flex: none; width: 0.8em; height: 0.8em; border-radius: 50%; box-shadow: inset 0 0 0 1px #3a261780; }
.green { color: #4d8a12; }

/* A star takes no more room than a swatch, so that a nameplate fits as well with it as without. */
.star { position: relative; display: inline-block; flex: none; width: 1.5em; height: 1.5em; margin: -0.35em; vertical-align: -0.05em; }
.star > * { position: absolute; top: 50%; left: 50%; translate: -50% -50%; }
.star > svg { width: 100%; height: 100%; margin-top: -0.05em; color: #7a4300; fill: #f5b81e; stroke-width: 1.5; }
.star > .swatch { width: 0.5em; height: 0.5em; }

.masthead { top: var(--space); left: var(--side); display: flex; align-items: center; gap: 14px; padding: 5px 16px; }
.masthead h1 { margin: 0; font-size: 1.2rem; white-space: nowrap; }
.masthead .date { margin: 0; font-size: 0.85rem; white-space: nowrap; }
.masthead progress { width: 90px; }
.basket { display: flex; align-items: center; gap: 4px; margin: 0; font-size: 0.9rem; line-height: 1.2; white-space: nowrap; }
.basket b { min-width: 2ch; font-variant-numeric: tabular-nums; }
.basket .swatch, .basket svg { width: 1em; height: 1em; margin-left: 4px; }

.toolbar { bottom: var(--space); left: 0; right: 0; width: fit-content; margin: auto; padding: var(--toolbar-padding) 6px; }
.toolbar, .toolbar > div { display: flex; justify-content: center; gap: var(--toolbar-gap); }
.toolbar > div + div { margin-left: 5px; padding-left: 7px; border-left: 1px solid #3a261730; }
.toolbar .swatch { width: 22px; height: 22px; border-radius: 55% 45% 50% 48%; }
.toolbar svg { width: 21px; height: 21px; }
.panel [aria-pressed="true"] { background: #f3d9ae; box-shadow: inset 0 0 0 2px var(--primary); }

.headline { max-width: calc(100vw - 2 * var(--side)); margin: 0; padding: 3px 14px; font: italic 0.95rem/1.5 var(--font-heading); pointer-events: none; }
.hint { width: fit-content; max-width: 92vw; margin: auto; padding: 3px 14px; font-size: 0.85rem; text-align: center; pointer-events: none; }

.nameplate {
  position: fixed;
  translate: -50% 0;
  display: flex;
  align-items: center;
  gap: 0.45em;
  width: max-content;
  min-height: 0;
  padding: 0.05em 0.7em;
  border-radius: 1em;
  font: inherit;
  color: var(--ink);
  background: color-mix(in srgb, var(--paper) 72%, transparent);
  white-space: nowrap;
}

.nameplate.see-through { background: none; -webkit-text-stroke: 0.16em var(--paper); paint-order: stroke; }
.brief .nameplate { gap: 0.3em; padding-inline: 0.35em 0.45em; }
.doing, .doing > span { display: flex; align-items: center; gap: 0.1em; }
.doing { gap: 0.35em; }
svg.count { display: inline-block; width: 1.05em; height: 1.05em; stroke-width: 2.5; }
.count-daughters { color: #a05a00; fill: #f5b81e; }
.count-cuckoos { color: #005f66; fill: #19c2c9; }
.count-lost { color: #3a2617; fill: #fff; }

/* A card's buttons stay in view as it scrolls. */
.card-of-facts { max-height: calc(100% - var(--card-top) - var(--card-bottom)); overflow-y: auto; padding: 10px 14px; font-size: 0.85rem; background: var(--paper); }
.card-of-facts .choices { position: sticky; bottom: -10px; margin: 0 -14px -10px; padding: 0 14px 10px; background: inherit; }
.card-of-facts .small { margin: 0.6em 0.5em 0 0; }
.card-of-facts > .icon { position: sticky; top: -6px; float: right; margin: -6px -10px 0 0; }
.card-of-facts h2 { margin: 0; font: bold 1.15rem var(--font-heading); }
.card-of-facts .star { margin-inline: -0.15em 0.15em; }
.card-of-facts p { margin: 0.35em 0 0; }
.pellets .swatch { margin-left: 5px; }

.zoom { position: fixed; right: 0; bottom: 0; }
.whole-wall { top: var(--under-narrow-masthead); right: var(--side); width: var(--whole-wall-width); padding-inline: 0; }

/* There's only room for the newest toast. */
.toasts { width: max-content; max-width: calc(100vw - 2 * var(--side)); }
.toast { gap: 6px; min-width: 0; width: auto; margin: 0; padding: 3px 6px 3px 14px; font-size: 0.85rem; }
.toast button { font-size: inherit; }
.toast ~ .toast { display: none; }

dialog { color: var(--ink); background: var(--paper); }
dialog h2 { font-family: var(--font-heading); font-size: 1.4rem; outline: 0; }
.results { width: min(46rem, 94vw); max-width: none; --row-background: var(--paper); }
.results .verdict { font: italic 1.15rem var(--font-heading); }
.results .star { margin-inline: 0; }
.guide { width: min(38rem, 94vw); max-width: none; }
.guide p { color: inherit; }
.guide ul { padding: 0; list-style: none; }

/* ## The controls */

/* Wide: the masthead is one line, the toolbar is one row, and there are zoom buttons. */
@media (width > 760px) {
  .whole-wall { display: none; }
  .card-of-facts { top: var(--card-top); right: var(--side); width: 250px; }

  /* In the middle of the window, the toolbar would run into the zoom buttons. */
  @media (761px <= width <= 930px) {
    .toolbar { right: calc(var(--zoom-buttons-width) + 4px); }
  }
}

/* Narrow: the masthead and the toolbar wrap, and Whole wall takes the place of the zoom buttons. */
@media (width <= 760px) {
  .masthead { right: var(--side); flex-wrap: wrap; justify-content: space-between; gap: 0 10px; padding-bottom: 9px; }
  .masthead h1 { font-size: 1.05rem; }
  .masthead .date { font-size: 0.75rem; }
  .masthead progress { width: 100%; }
  .toolbar { flex-wrap: wrap; }
  .toolbar > div + div { margin: 0; padding: 0; border: 0; }
  .zoom { display: none; }
  .whole-wall { display: flex; }
  .headline { max-width: calc(100vw - var(--side) - var(--beside-whole-wall)); }
  .card-of-facts { left: var(--side); bottom: var(--card-bottom); z-index: 1; }

  /* The title and the date no longer fit on one line. */
  @media (width <= 359px) {
    :root { --under-narrow-masthead: var(--under-narrowest-masthead); }
  }
}

/* The toolbar's buttons only just fit: in two rows, in one, or in one beside the zoom buttons. */
@media (width <= 359px) or ((orientation: landscape) and (width <= 669px)) or (761px <= width <= 819px) {
  .toolbar, .toolbar > div { gap: 0; }
  .toolbar > div + div { margin: 0; padding: 0; }
}

/* The masthead has no room to grow, so the basket takes the title's place. */
@media (width <= 1199px) or (height <= 500px) {
  .masthead:has(.basket) h1 { position: absolute; clip-path: inset(50%); }
}

/* On a phone the results are drawn small, so that the verdict and all of the rows show at once. */
@media (width <= 760px) or (height <= 500px) {
  .results { padding: 10px; font-size: 0.8rem; }
  .results > * { margin: 4px 0 0; }
  .results h2 { margin: 0; font-size: 1.1rem; }
  .results .verdict { font-size: 0.95rem; }
  .results :is(.backing, .rosettes) { display: inline-block; margin-right: 1em; }
  .results > div { padding: 0; }
  .results table { width: 100% !important; min-width: 0 !important; table-layout: auto; font-size: inherit; }
  .results :is(col, th) { width: auto !important; }
  .results th:first-child { width: 40% !important; }
  .results :is(tr, th, td) { height: auto; }
  .results :is(th, td) { padding: 3px; white-space: normal; }
  .results th button { min-height: 0; height: auto; margin: 0; padding: 0; font-size: 0.65rem; text-align: inherit; white-space: normal; }
  .results th svg { display: none; }
}

/* ## The layouts

   Each places all three messages afresh, so none depends on another. A toast goes where the hint
   was, which has gone by then. */

/* Tablet. This needs no query, as it's what is left when none of the others applies. */
.hint { inset: auto 0 calc(var(--above-toolbar) - var(--toolbar-padding)); }
.headline { inset: calc(var(--space) + 4px) var(--side) auto auto; }
.toasts { --toasts-inset: auto var(--side) var(--above-toolbar) auto; }

/* On a small tablet, the headline has no room beside the masthead. */
@media (orientation: portrait) and (760px < width <= 950px) {
  .headline { inset: calc(var(--under-masthead) + 12px) auto auto var(--side); font-size: 0.85rem; }
}

/* Large. */
@media (width >= 1000px) and (height > 500px) {
  .hint { inset: calc(var(--under-masthead) + 16px) 0 auto; }
  .headline { inset: calc(var(--space) + 4px) var(--side) auto auto; }
  .toasts { --toasts-inset: calc(var(--under-masthead) + 6px) 0 auto 0; margin-inline: auto; }
}

/* Upright phone. The toolbar has two rows. */
@media (orientation: portrait) and (width <= 760px) {
  :root {
    /* This is as low as Whole wall ever comes. */
    --under-whole-wall: calc(var(--under-narrowest-masthead) + var(--button-size) + 4px);
    --card-top: calc(var(--under-whole-wall) + var(--toast-height) + 5px);
    --card-bottom: var(--above-two-row-toolbar);
    --room-for-wasp: 100px;
  }

  .toolbar { max-width: 340px; } /* Seven buttons fit in a row, and eight don't. */
  .hint { inset: auto 0 var(--above-two-row-toolbar); }
  .headline { inset: var(--under-narrow-masthead) auto auto var(--side); font-size: 0.85rem; }
  .toasts { --toasts-inset: auto var(--side) var(--above-two-row-toolbar) auto; }
  .card-of-facts { right: var(--side); }
  .card-of-facts.following { max-height: calc(100% - var(--card-top) - var(--room-for-wasp) - var(--card-bottom)); }

  /* A card takes the place of the hint and the toasts. It mustn't move under a finger, so it's the
     toast that goes, to where the headline may be. */
  main:has(.card-of-facts) .hint { display: none; }
  main:has(.card-of-facts) .toasts { --toasts-inset: var(--under-whole-wall) var(--side) auto auto; }
  main:has(.card-of-facts):has(.toast) .headline { display: none; }
}

/* Sideways. There's no room under the supplies, so the messages go at the top. */
@media (orientation: landscape) and ((width <= 999px) or (height <= 500px)) {
  :root { --message-width: calc(100vw - var(--beside-masthead) - var(--side)); }
  .hint { inset: var(--space) var(--side) auto var(--beside-masthead); margin-right: 0; font-size: 0.75rem; }
  .headline { inset: calc(var(--under-masthead) + var(--space)) auto auto var(--side); }
  .toasts { --toasts-inset: var(--space) var(--side) auto auto; max-width: var(--message-width); }
  .toast { font-size: 0.75rem; line-height: 1.3; }

  @media (width <= 950px) {
    .headline { font-size: 0.85rem; }
  }

  /* With the narrow controls, the masthead makes room for the messages, and a card for Whole wall.
     A wasp who's followed has room to the right of her card, and Follow her stays under the finger. */
  @media (width <= 760px) {
    :root { --masthead-width: 340px; }
    .masthead, .card-of-facts.following { width: var(--masthead-width); }
    .card-of-facts { right: var(--beside-whole-wall); }
  }

  /* The headline has no room under the masthead, so it takes its turn beside it. */
  @media (height <= 500px) {
    main:not(:has(.hint)) .headline { inset: var(--space) var(--side) auto auto; max-width: var(--message-width); font-size: 0.75rem; line-height: 1.3; }
    main:has(.toast) .headline { display: none; }
  }

  /* Under the masthead it would cover the top ledges, so it waits for the hint to go. */
  @media (height <= 379px) {
    main:has(.hint) .headline { display: none; }
  }
}
