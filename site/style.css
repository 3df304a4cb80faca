@import "stet/look";
@palette { color: #b4501f; gray: warm }

:root {
  --font-heading: "Iowan Old Style", Palatino, Georgia, serif;
  --radius: 10px;
  --paper: #fff8ea;
  --ink: #3a2617;
  --beside-masthead: calc(100vw - 490px);
}

html, body { margin: 0; height: 100%; overflow: hidden; background: #e8c9a0; }
.garden { position: fixed; inset: 0; touch-action: none; user-select: none; cursor: crosshair; }
canvas { position: fixed; inset: 0; width: 100%; height: 100%; outline: 0; }
.cross { position: fixed; z-index: 2; translate: -50% -50%; width: 26px; height: 26px; color: #fff; filter: drop-shadow(0 0 1px #000) drop-shadow(0 0 1px #000); pointer-events: none; }

.panel {
  position: fixed;
  color: var(--ink);
  background: color-mix(in srgb, var(--paper) 94%, transparent);
  border-radius: 14px;
  box-shadow: 0 2px 12px #3a261748;
}

.no-gpu { top: 1rem; left: 1rem; padding: 1rem; }
.swatch { display: inline-block; flex: none; width: 0.8em; height: 0.8em; border-radius: 50%; box-shadow: inset 0 0 0 1px #3a261780; }
.green { color: #4d8a12; }

/* A star takes no more room than a swatch, so that a nameplate fits as well with it as without. */
.star { position: relative; display: inline-block; flex: none; width: 1.5em; height: 1.5em; margin: -0.35em; vertical-align: -0.05em; }
.star > * { position: absolute; top: 50%; left: 50%; translate: -50% -50%; }
.star > svg { width: 100%; height: 100%; margin-top: -0.05em; color: #7a4300; fill: #f5b81e; stroke-width: 1.5; }
.star > .swatch { width: 0.5em; height: 0.5em; }

.masthead { top: 8px; left: 10px; display: flex; align-items: center; gap: 14px; padding: 5px 16px; }
.masthead h1 { margin: 0; font-size: 1.2rem; white-space: nowrap; }
.masthead .date { margin: 0; font-size: 0.85rem; white-space: nowrap; }
.masthead progress { width: 90px; }
.basket { display: flex; align-items: center; gap: 4px; margin: 0; font-size: 0.9rem; line-height: 1.2; white-space: nowrap; }
.basket b { min-width: 2ch; font-variant-numeric: tabular-nums; }
.basket .swatch, .basket svg { width: 1em; height: 1em; margin-left: 4px; }

.toolbar { bottom: 8px; left: 0; right: 0; width: fit-content; margin: auto; padding: 4px 6px; }
.toolbar, .toolbar > div { display: flex; justify-content: center; gap: 2px; }
.toolbar > div + div { margin-left: 5px; padding-left: 7px; border-left: 1px solid #3a261730; }
.toolbar .swatch { width: 22px; height: 22px; border-radius: 55% 45% 50% 48%; }
.toolbar svg { width: 21px; height: 21px; }
.panel [aria-pressed="true"] { background: #f3d9ae; box-shadow: inset 0 0 0 2px var(--primary); }

.headline { top: 12px; right: 10px; margin: 0; padding: 3px 14px; font: italic 0.95rem/1.5 var(--font-heading); pointer-events: none; }
.hint { bottom: 56px; left: 0; right: 0; width: fit-content; max-width: 92vw; margin: auto; padding: 3px 14px; font-size: 0.85rem; text-align: center; pointer-events: none; }

.nameplate {
  position: fixed;
  translate: -50% 0;
  display: flex;
  align-items: center;
  gap: 0.45em;
  width: max-content;
  min-height: 0;
  padding: 0.05em 0.7em;
  border-radius: 1em;
  font: inherit;
  color: var(--ink);
  background: color-mix(in srgb, var(--paper) 72%, transparent);
  white-space: nowrap;
}

.nameplate.see-through { background: none; -webkit-text-stroke: 0.16em var(--paper); paint-order: stroke; }
.brief .nameplate { gap: 0.3em; padding-inline: 0.35em 0.45em; }
.doing, .doing > span { display: flex; align-items: center; gap: 0.1em; }
.doing { gap: 0.35em; }
svg.count { display: inline-block; width: 1.05em; height: 1.05em; stroke-width: 2.5; }
.count-daughters { color: #a05a00; fill: #f5b81e; }
.count-cuckoos { color: #005f66; fill: #19c2c9; }
.count-lost { color: #3a2617; fill: #fff; }

/* A card keeps between the masthead and the toolbar, and scrolls if it's too long for that. Its
   buttons stay in view. */
.card-of-facts { top: 58px; right: 10px; width: 250px; max-height: calc(100% - 126px); overflow-y: auto; padding: 10px 14px; font-size: 0.85rem; background: var(--paper); }
.card-of-facts .choices { position: sticky; bottom: -10px; margin: 0 -14px -10px; padding: 0 14px 10px; background: inherit; }
.card-of-facts .small { margin: 0.6em 0.5em 0 0; }
.card-of-facts > .icon { position: sticky; top: -6px; float: right; margin: -6px -10px 0 0; }
.card-of-facts h2 { margin: 0; font: bold 1.15rem var(--font-heading); }
.card-of-facts .star { margin-inline: -0.15em 0.15em; }
.card-of-facts p { margin: 0.35em 0 0; }
.pellets .swatch { margin-left: 5px; }

.zoom { position: fixed; right: 0; bottom: 0; }
.whole-wall { display: none; top: 52px; right: 10px; width: 124px; padding-inline: 0; }

/* A toast goes where the hint was, which has gone by then. There's only room for the newest. */
.toasts { --toasts-inset: auto 10px 60px auto; width: max-content; max-width: calc(100vw - 20px); }
.toast { gap: 6px; min-width: 0; width: auto; margin: 0; padding: 3px 6px 3px 14px; font-size: 0.85rem; }
.toast button { font-size: inherit; }
.toast ~ .toast { display: none; }

dialog { color: var(--ink); background: var(--paper); }
dialog h2 { font-family: var(--font-heading); font-size: 1.4rem; outline: 0; }
.results { width: min(46rem, 94vw); max-width: none; --row-background: var(--paper); }
.results .verdict { font: italic 1.15rem var(--font-heading); }
.results .star { margin-inline: 0; }
.guide { width: min(38rem, 94vw); max-width: none; }
.guide p { color: inherit; }
.guide ul { padding: 0; list-style: none; }

@media (min-width: 1000px) {
  .hint { top: 56px; bottom: auto; }
  .toasts { --toasts-inset: 46px 0 auto 0; margin-inline: auto; }
}

/* The masthead has no room to grow here, so the basket takes the title's place. */
@media (max-width: 1199px) or (max-height: 500px) {
  .masthead:has(.basket) h1 { position: absolute; clip-path: inset(50%); }
}

@media (max-width: 950px) {
  .headline { top: 52px; left: 10px; right: auto; max-width: calc(100vw - 20px); font-size: 0.85rem; }
}

@media (max-width: 760px) {
  .masthead { right: 10px; flex-wrap: wrap; justify-content: space-between; gap: 0 10px; padding-bottom: 9px; }
  .masthead h1 { font-size: 1.05rem; }
  .masthead .date { font-size: 0.75rem; }
  .masthead progress { width: 100%; }
  .headline { top: 52px; max-width: calc(100vw - 152px); }
  .toolbar { flex-wrap: wrap; max-width: 340px; }
  .toolbar > div + div { margin: 0; padding: 0; border: 0; }
  .hint { bottom: 108px; }
  .zoom { display: none; }
  .whole-wall { display: flex; }
  .toasts { --toasts-inset: auto 10px 108px auto; }
  .card-of-facts { top: auto; bottom: 108px; left: 10px; width: auto; z-index: 1; }
}

/* On a phone the table is drawn small, so that the verdict and all of its rows show at once. */
@media (max-width: 760px) or (max-height: 500px) {
  .results { padding: 10px; font-size: 0.8rem; }
  .results > * { margin: 4px 0 0; }
  .results h2 { margin: 0; font-size: 1.1rem; }
  .results .verdict { font-size: 0.95rem; }
  .results :is(.backing, .rosettes) { display: inline-block; margin-right: 1em; }
  .results > div { padding: 0; }
  .results table { width: 100% !important; min-width: 0 !important; table-layout: auto; font-size: inherit; }
  .results :is(col, th) { width: auto !important; }
  .results th:first-child { width: 40% !important; }
  .results :is(tr, th, td) { height: auto; }
  .results :is(th, td) { padding: 3px; white-space: normal; }
  .results th button { min-height: 0; height: auto; margin: 0; padding: 0; font-size: 0.65rem; text-align: inherit; white-space: normal; }
  .results th svg { display: none; }
}

/* The toolbar makes room for the zoom buttons. */
@media (min-width: 761px) and (max-width: 930px) {
  .toolbar { right: 116px; }
}

/* Its buttons only just fit, in two rows on the narrowest phones or in one when they're turned. */
@media (max-width: 359px) or ((orientation: landscape) and (max-width: 669px)) or (761px <= width <= 819px) {
  .toolbar, .toolbar > div { gap: 0; }
  .toolbar > div + div { margin: 0; padding: 0; }
}

/* The masthead takes an extra line. */
@media (max-width: 359px) {
  .headline, .whole-wall { top: 68px; }
}

/* On an upright phone a card takes the place of the hint and the toasts. It mustn't move under a
   finger, so it's the toast that goes, to just below the button for the whole wall. */
@media (orientation: portrait) and (max-width: 760px) {
  main:has(.card-of-facts) .hint, main:has(.card-of-facts):has(.toast) .headline { display: none; }
  main:has(.card-of-facts) .toasts { --toasts-inset: 116px 10px auto auto; }
  .card-of-facts { max-height: calc(100% - 276px); }

  /* This leaves room for the wasp, between the card and a toast. */
  .card-of-facts.following { max-height: calc(100% - 376px); }
}

/* A small, wide window has no room under the supplies, so the hint goes beside the masthead. */
@media (orientation: landscape) and ((max-width: 999px) or (max-height: 500px)) {
  .hint { top: 8px; bottom: auto; left: 480px; right: 10px; margin-right: 0; font-size: 0.75rem; }
  .headline { top: 48px; left: 10px; right: auto; }
  .toasts { --toasts-inset: 8px 10px auto auto; max-width: var(--beside-masthead); }
  .toast { font-size: 0.75rem; line-height: 1.3; }
}

/* In a short one, the headline has no room under the masthead, and takes its turn beside it. */
@media (orientation: landscape) and (max-height: 500px) {
  main:not(:has(.hint)) .headline { top: 8px; left: auto; right: 10px; max-width: var(--beside-masthead); font-size: 0.75rem; line-height: 1.3; }
  main:has(.toast) .headline { display: none; }
}

/* Here it would cover the top ledges, so it waits for the hint to go. */
@media (orientation: landscape) and (max-height: 379px) {
  main:has(.hint) .headline { display: none; }
}

@media (orientation: landscape) and (max-width: 760px) {
  :root { --beside-masthead: calc(100vw - 368px); }
  .masthead { width: 340px; }
  .hint { left: 358px; }
  .toolbar { max-width: none; }
  .card-of-facts { right: 142px; bottom: 68px; }

  /* This leaves room for the wasp on the right, and Follow her stays under the finger. */
  .card-of-facts.following { width: 340px; }
}
