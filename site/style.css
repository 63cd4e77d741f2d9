/* This file has the parts, then the trims, and then the layouts, and what comes later wins.
   A trim shrinks or hides something in any layout. Every window has exactly one layout:

                          under 35rem wide | 35rem to 44rem | over 44rem
      over 48rem tall          phone       |     phone      |  desktop
      32rem to 48rem        short phone    |  short phone   |  desktop
      32rem or less          tiny strip    |     strip      |   strip

   A short phone is a phone with a few changes, and a tiny strip is a strip with a few. So 320 by
   553 takes the trims, then "Phone", and last "Short phone". A rem is usually 16 pixels.

      35rem (560)  is the least width at which the cards and the buttons share a row.
      44rem (704)  is about the least for a desktop's named cards, with its buttons beside them.
      32rem (512)  is more than the height of a phone on its side.
      48rem (768)  is the height above which there's sky to spare under a full heading.

   No rule here puts the valley below the heading. The camera does that, by `upright_screen` in
   src/stage.stet, and it measures the heading in whichever layout applies. */
@import "stet/look";

@palette { color: #7a3f6d; gray: warm }

:root {
  --font-heading: "Iowan Old Style", "Palatino Linotype", Palatino, Georgia, serif;
  --radius: 12px;
  --ink: #33294a;
  --night: #2a3757;
  --paper: #fff8ec;
  --gold: #ffc933;
}

.game { display: grid; grid-template: minmax(6rem, 1fr) auto / minmax(0, 1fr); height: 100dvh; color: var(--ink) }
.view { position: relative; display: flex; flex-direction: column; background: #aab4d8 }
#valley { position: absolute; inset: 0; width: 100%; height: 100%; touch-action: none; outline-offset: -3px }

/* A toast is small, wide and low, to keep off the land. Each layout says how low. */
.toasts { --toasts-inset: auto 1rem var(--toasts-bottom) auto; width: max-content; max-width: calc(100vw - 2rem); pointer-events: none }
.toast { padding-block: .2rem; font-size: .75rem; line-height: 1.2; pointer-events: auto }

/* The heading lies over the sky, and lets clicks through to the valley. */
.view > header {
  position: relative;
  z-index: 1;
  display: grid;
  grid-template: auto 1fr / auto auto;
  justify-content: space-between;
  align-items: start;
  gap: 0 1rem;
  padding: 1rem 1.5rem;
  background: linear-gradient(#fbe9dcb0 55%, #fbe9dc00);
  pointer-events: none;
}
.view hgroup { grid-row: span 2 }
.view h1 { font: 600 .72rem var(--font-sans); letter-spacing: .16em; text-transform: uppercase }
.view hgroup h2 { margin: 0; font: 700 2rem / 1.15 var(--font-heading) }
.view hgroup p { max-width: 31rem; margin: 0; color: inherit; line-height: 1.35 }
.corner { display: flex; flex-wrap: wrap; justify-self: end; justify-content: end; gap: .4rem }
.corner > * { height: 2.25rem; border: 0; border-radius: 2rem; background: #fff8ecd8; color: inherit; pointer-events: auto }
.run { margin-top: .4rem }
.run button { font-size: inherit; font-weight: 600 }
.tally { display: inline-flex; align-items: center; gap: .4rem; padding: 0 .85rem; font-weight: 600; white-space: nowrap }
.plumes svg { color: #a8650c; fill: var(--gold) }

/* The marker is in the sky under the heading, where it hides no land. */
.marker { z-index: 1; display: flex; align-items: center; align-self: center; gap: .4rem; margin: 0 .25rem; padding: .25rem .5rem; border-radius: var(--radius); background: #b8332f; color: white; font-size: .8rem; line-height: 1.2; pointer-events: none }
.marker strong { display: block }
.marker svg { display: block; width: 1.4em; height: 1.4em }
.marker.at-left { align-self: start; flex-direction: row-reverse }
.marker.at-right { align-self: end }
.marker.at-bottom { margin-block: auto .25rem }

.dock { display: grid; justify-items: center; align-content: center; gap: .7rem; min-height: 11.5rem; padding: .7rem 1rem; background: var(--night); color: var(--paper) }
.advice { margin: 0; font-size: 1rem; text-align: center }
.forecast { margin: -.6rem 0 -.2rem; color: var(--gold); font-size: .85rem; line-height: 1.2; text-align: center }
.controls { display: flex; justify-content: center; gap: 1.25rem; width: 100% }
.hand { display: grid; grid-template-columns: repeat(6, minmax(0, 8.4rem)); gap: .5rem }
.sample { width: 4.75rem; max-width: 100%; aspect-ratio: 5 / 4 }

.tile {
  position: relative;
  display: flex;
  flex-direction: column;
  align-items: center;
  justify-content: start;
  gap: 0;
  padding: .4rem .2rem;
  border-radius: var(--radius);
  background: #ffffff14;
  color: inherit;
  line-height: 1.3;
  text-align: center;
  transition: translate .15s, background .15s;
}
.tile:hover:enabled { translate: 0 -2px }
.tile:disabled { opacity: .35 }
.tile[aria-pressed="true"] { background: var(--paper); color: var(--ink); box-shadow: 0 0 0 2px var(--gold) }
.tile small { color: inherit; font-size: .7rem; opacity: .85 }
.tile .count { position: absolute; top: .35rem; right: .35rem; min-width: 1.4rem; border-radius: 1rem; background: var(--gold); color: var(--ink); font-weight: 700; line-height: 1.4rem }
.tile:disabled .count { background: none; color: inherit }

.actions { display: grid; grid-template-columns: 1fr 1fr; gap: .5rem }
.actions button { height: auto; border: 0; background: #ffffff1f; color: inherit }
.actions.without-hint { grid-template-columns: 1fr }
.dock .go { grid-column: 1 / -1; min-height: 3.2rem; padding-inline: 1.5rem; font: 700 1.35rem var(--font-heading) }
.dock .go:enabled { background: var(--gold); color: var(--ink); box-shadow: 0 0 1.5rem #ffc93360 }

.ending { display: flex; flex-wrap: wrap; justify-content: center; align-items: center; gap: .5rem 2.5rem }
.ending .plumes svg { width: 3.5rem; height: 3.5rem; stroke-width: 1.2 }
.ending button { min-height: 2.4rem }
.plumes { display: inline-flex }
.plumes .missed svg { color: #8d8aa0; fill: none }

dialog { background: var(--paper) }
dialog h2 { font: 700 1.5rem var(--font-heading) }
.atlas { display: grid; gap: .2rem; padding: 0; list-style: none }
.atlas li { display: flex; align-items: center; gap: 1rem; margin: 0 }
.atlas button { flex: 1; justify-content: start; color: var(--ink); font: 600 1.1rem var(--font-heading) }
.atlas button[aria-current="true"] { background: #ffc93350 }
.atlas svg { width: 1.4rem; height: 1.4rem }
.help { width: min(46rem, 100% - 1.5rem); max-width: none }
.help h2 { outline: none }
.help ul { display: grid; grid-template-columns: repeat(auto-fit, minmax(16rem, 1fr)); gap: 0 1rem; padding: 0 }
.help li { display: grid; grid-template-columns: 4.75rem 1fr; align-items: center; gap: .6rem; margin: 0 }

/* ---- Trims ---- */

/* A card's summary needs the card to be near its full width, which six of them are above 62rem. */
@media (width <= 62rem) {
  .tile small { display: none }
}

/* There's room for only one refusal, and the newest comes first in the list. */
@media (width <= 44rem), (height <= 48rem) {
  .toast[data-kind="info"] ~ [data-kind="info"] { display: none }
}

/* There's too little sky for the marker, so it goes over the forest. */
@media (height <= 48rem) {
  .marker:not(.at-top) { margin-block: auto .25rem }

  /* With the valley below the heading, there's only forest enough for one line. A strip has its own
     small marker. */
  @media (orientation: portrait) and (height > 32rem) {
    .marker { padding-block: .1rem; font-size: .7rem }
    .marker strong { display: inline }
  }
}

/* In a narrow window, everything is closer together. */
@media (width <= 44rem) {
  .view > header { gap: .5rem }
  .corner { justify-content: start; gap: .25rem; font-size: .75rem }
  .corner > .icon { width: 2.25rem }
  .tally, .run button { gap: .2rem; padding: 0 .5rem }
  .run { margin-top: -.25rem }
  .advice, .forecast { display: grid; align-items: center; line-height: 1.2 }
  .controls { --leap-width: 1.6fr; gap: .6rem }
  .controls .go { padding-inline: .75rem }
  .hand { gap: .3rem }
  .tile strong { font-size: .66rem; white-space: nowrap }
  .tile .count { top: -.4rem; right: -.1rem }

  /* There's no height for the tallies and the buttons to wrap, so they're squeezed into one row. */
  @media (width < 35rem) and (height <= 48rem) {
    .view > header:has(.run) .tally svg { display: none }
    .corner { font-size: .7rem }
    .corner > .icon { width: 2rem; min-width: 0 }
    .tally { padding-inline: .35rem }
  }
}

/* ---- Layouts ---- */

/* Desktop. There's room for the look's own toasts, above a dock that's 11.5rem tall. */
@media (width > 44rem) and (height > 32rem) {
  .toast { padding-block: revert-layer; font-size: revert-layer; line-height: revert-layer }

  /* A notice about the save stays up, so it's still wide, and only half a rem above the dock. */
  .toasts { --toasts-bottom: 12rem }

  /* A refusal soon goes, so it can be narrow and a rem higher. */
  .toasts:not(:has([data-kind="warning"])) { --toasts-bottom: 13rem; width: revert-layer; max-width: revert-layer }
}

/* Phone. The tallies go under the title, and the buttons under the cards. */
@media (width <= 44rem) and (height > 32rem) {
  .view > header { display: flex; flex-direction: column; padding: .75rem }
  .view hgroup h2 { font-size: 1.5rem }
  .run > * { height: 1.75rem; min-height: 0 }
  .dock { padding: .5rem }

  /* With room for three lines of advice and two of earnings, the valley doesn't shift. */
  .advice { min-height: 3.6em; font-size: .85rem }
  .forecast { min-height: 2.4em; margin-block: -.7rem -.2rem; font-size: .75rem }
  .controls { flex-direction: column }
  .controls .actions { grid-template-columns: 1fr 1fr var(--leap-width) }
  .actions.without-hint { grid-template-columns: auto auto }
  .controls .go { grid-column: auto; order: 1 }

  /* This is just above the dock, which is about 14.4rem tall at 390 by 800. */
  .toasts { --toasts-bottom: 14.5rem }

  /* Short phone. The lesson runs on from the title, and the dock gives the valley what it can. */
  @media (height <= 48rem) {
    .view > header { gap: .25rem; padding: .25rem .5rem 0 }
    .view h1 { display: none }
    .view hgroup { font-size: .78rem; line-height: 1.2 }
    .view hgroup h2 { display: inline; margin-right: .5rem; font-size: 1rem; line-height: 1 }
    .view hgroup p { display: inline; font-size: inherit; line-height: inherit }
    .corner > * { min-height: 0 }
    .run { margin-top: 0 }
    .dock { padding-top: .1rem }
    .dock .go { min-height: 2.75rem }
  }
}

/* Strip. The cards lose their names, and share one row with the buttons. */
@media (height <= 32rem) {
  .view > header { padding: .5rem 1rem }
  .view h1, .tile strong, .tile small { display: none }
  .view hgroup h2 { font-size: 1.2rem }
  .view hgroup p, .advice { font-size: .75rem }
  .run > * { height: 1.75rem; min-height: 0 }
  .marker { padding-block: .1rem; font-size: .7rem }
  .dock { gap: .3rem; min-height: auto; padding: .3rem .5rem }
  .forecast { margin-block: -.3rem 0; font-size: .7rem }
  .actions { grid-template-columns: 1fr 1fr var(--leap-width, 1.4fr) }
  .actions.without-hint { grid-template-columns: auto auto }
  .dock .go { grid-column: auto; order: 1 }
  .ending { column-gap: 1rem }
  .ending .plumes svg { width: 2rem; height: 2rem }
  .ending .go { padding-inline: .5rem; font-size: 1rem }
  .corner { flex-wrap: nowrap; font-size: .75rem }

  /* There's no room above the dock, so a toast lies over the advice. The row ends by 4.4rem. */
  .toasts { --toasts-bottom: 5.25rem }

  /* Tiny strip. It's stacked as a phone is, with the marker beside the title. A run's figures
     replace the lesson. */
  @media (width < 35rem) {
    .view > header { display: flex; flex-direction: column; padding-inline: .5rem }
    .view > header:has(.run) h2 { font-size: .9rem; line-height: 1.5 }
    .view > header:has(.run) hgroup p { display: none }
    .corner { flex-wrap: wrap; font-size: .7rem }
    .corner > * { min-height: 0 }
    .marker { position: absolute; top: .25rem; font-size: .6rem }
    .advice { min-height: 3.6em }
    .forecast { min-height: 2.4em }
    .controls { flex-direction: column }
    .dock .sample { width: 2.75rem }
    .dock .go { min-height: 2.75rem }

    /* The cards and the buttons are two rows here, which end at about 6.5rem. */
    .toasts { --toasts-bottom: 7.25rem }
  }
}
