/* Every rule that depends on the window's size. There are four layouts, and a window gets just one.

     Layout    The window                                    The panel
     Roomy     wide, and over 620 tall                       beside the yard, at full size
     Low       wide, up to 620 tall, and 480 across or more  beside the yard, compact
     Upright   at least as tall as it's wide                 under the yard, compact
     Tiny      wide, and under 480 across                    under the yard, compact, buttons first

   Low is the page's grid and the compact panel, with nothing added. The last section trims a few
   parts by their own measure. Stet's look also hides whatever is `wide-only`, up to 48rem across.

   The other sheets come after this one, so a selector that overrides one of theirs has a class more.
   If you move a switch, move the sizes that test/any_window.py tries on each side of it. */

:root {
  /* The largest yard is 9.76 by 9.67 squares with its fence (src/picture/camera.stet), and a square
     needs 18 pixels. The switch at 536 below is this and --panel-width together. */
  --least-yard: 176px;
  --panel-width: 360px;

  /* Under the yard, the panel has to hold its heading (40), the sweater (28), three lines of remark
     (55), the arrows (97), and its padding and gaps (48). Raise this if any of those grows. */
  --panel-height: 270px;

  /* In Tiny, the yard leaves this much of the window for the banner (48), and for the arrows (97)
     with the padding above them and the gap below (18). Raise this if any of those grows. */
  --kept-in-view: 170px;
}

.page { display: grid; grid-template: auto minmax(0, 1fr) / minmax(0, 1fr); height: 100dvh }

.page > main {
  display: grid;
  grid-template: minmax(var(--least-yard), 1fr) / minmax(var(--least-yard), 1fr) minmax(0, var(--panel-width));
}

/* Roomy: the panel is as src/panel.css has it, but for these. */
@media (orientation: landscape) and (height > 620px) {
  /* The counts go under the title, which needs the panel's whole width to keep to one line. */
  @media (height >= 621px) {
    .panel header { flex-direction: column; gap: 2px }
    .panel .count { gap: 18px }
    .panel .count div { display: flex; align-items: baseline; gap: 6px }
  }

  /* On a laptop it's drawn tighter, so that five words fit with no scrolling. */
  @media (height <= 780px) {
    .page .panel { gap: 10px; padding-block: 14px }
    .panel .controls { gap: 12px }
    .panel .words { gap: 4px }
    .panel .words b { width: 28px; height: 28px; font-size: 1rem }
    .panel .remark { padding-block: 8px; font-size: 0.9rem }
  }
}

/* Low, Upright and Tiny: the compact panel. The yard itself shows the words, so their list is left
   to screen readers, and the buttons go beside the arrows. */
@media (orientation: portrait), (height <= 620px) {
  .page .panel { position: relative; gap: 8px; padding: 10px 14px 14px }
  .panel .words { position: absolute; width: 1px; height: 1px; overflow: hidden; clip-path: inset(50%) }
  .panel h2, .panel .count dd { font-size: 1.1rem }
  .panel .sweater li { font-size: 1rem; line-height: 28px }
  .panel .remark { padding: 0; background: none; font-size: 0.88rem; line-height: 1.3 }

  .panel .controls { grid-auto-flow: column; grid-auto-columns: auto 1fr; align-items: end; gap: 10px }
  .panel .arrows { grid-template: ". up ." 46px "left down right" 46px / 50px 50px 50px; gap: 5px }
  .panel .buttons { gap: 6px }
  .panel .buttons button { min-height: 45px }
  .panel .buttons:only-child button { padding-inline: 6px }
  .panel .arrows + .buttons { display: grid; grid-template-columns: 1fr 1fr }
  .panel .arrows + .buttons button { font-size: 0.72rem }
}

/* Upright and Tiny: the panel goes under the yard. At 480 across, the least yard leaves 304 for a
   panel beside it, which is as narrow as it gets under the yard, at 320 with a scroll bar. */
@media (orientation: portrait), (width < 480px) {
  /* The height is fixed, or the yard would change size under a finger whenever the remark did. What's
     in the panel is at most 520 across. */
  .page .panel { box-sizing: border-box; height: var(--panel-height); padding-inline: max(14px, 50% - 260px) }

  /* Upright. */
  @media (orientation: portrait) {
    .page > main { grid-template: minmax(240px, 1fr) auto / minmax(0, 1fr) }
  }

  /* Tiny: there's no room for all of the panel, so the buttons and the remark come first, next to the
     yard. A finger on the yard steers her, so the margins are for scrolling by. */
  @media (orientation: landscape) {
    .page > main { grid-template: max(var(--least-yard), 100dvh - var(--kept-in-view)) auto / minmax(0, 1fr) }
    .page .stage { margin-inline: 24px }
    .panel .remark { order: 1 }
    .panel header, .panel .sweater { order: 2 }
  }
}

/* Trims, which move nothing to another place. */

/* A compact panel is at its narrowest in a window up to 340 across, and in Low until the window has
   room for both --least-yard and --panel-width, which is 176 + 360 = 536. Undo and Hint have to go on
   sharing a row, and a title has to keep to one. */
@media (width <= 340px), (orientation: landscape) and (480px <= width < 536px) {
  .page .panel { padding-inline: 10px }
  .panel .arrows { grid-template-columns: 44px 44px 44px }
  .panel .count { gap: 8px }
  .panel h2 { font-size: 0.95rem }
  .panel .remark { font-size: 0.82rem }
  .panel .buttons:only-child button { font-size: 0.85rem }
  .panel .arrows .corner { font-size: 0.62rem }
}

/* The banner is 48 tall here, which --kept-in-view counts on. */
@media (width <= 620px), (height <= 620px) {
  .page .banner { gap: 0; padding: 2px 6px 14px 14px }
  .page .banner h1 { font-size: clamp(0.9rem, 4.2vw, 1.2rem); white-space: nowrap; overflow: hidden; text-overflow: ellipsis }
  .page .banner button { padding-inline: 9px }

  /* This leaves room for a scroll bar. */
  @media (width <= 340px) {
    .page .banner { padding-inline: 8px 2px }
    .page .banner button { padding-inline: 6px }
  }
}

/* The victory card is small in every compact panel, and in a short Roomy one. */
@media (orientation: portrait), (height <= 720px) {
  .panel .victory { grid-template-columns: auto auto; place-content: center; align-items: center; gap: 2px 12px; padding: 6px 12px 8px }
  .victory h3 { font-size: 1.25rem }
  .victory .award { font-size: 1.5rem }
  .victory p { grid-column: 1 / -1; font-size: 0.85rem }
  .victory button.primary { grid-column: 1 / -1; min-height: 36px; margin-top: 5px }  /* The margin is for its focus ring. */
}

/* The list of yards keeps two columns on a phone. This width has nothing to do with Tiny's. */
@media (width <= 480px) {
  .yard-list .numbered { grid-template-columns: 1fr 1fr; gap: 6px }
  .yard-list .tile { gap: 0 6px; padding: 5px 6px }
  .yard-list .tile b { width: 30px; height: 30px; font-size: 0.9rem }
  .yard-list .title { font-size: 0.78rem }
}
