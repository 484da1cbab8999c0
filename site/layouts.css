/* Where the page's parts go, in each size of window. Every media query is in this file.

   Wide      Over 760 pixels wide. The gallery is at the side, and the skyline is under the figure.
   Narrow    Up to 760 wide. The figure, the skyline and the gallery are one column. The numbers run
             along the figure's top, and the tools along its bottom.
   Sideways  At least 640 wide and up to 560 high, as a phone is on its side. The figure has the
             whole height, and the rest scrolls beside it. What's over the figure is still placed as
             in Wide or Narrow.

   A part's own sheet comes after this one, so a rule here wins by having a longer selector. */

/* ## Wide */

:root {
  --side-width: 288px;

  /* A toast leaves this much of the figure's width for the numbers, and for its own margin. */
  --room-for-numbers: 182px;

  /* The notices leave these for the colors at their left, and for any controls under them. */
  --room-left-of-notices: 230px;
  --room-under-notices: 12px;
}

main { display: grid; grid-template: "aside stage" minmax(0, 1fr) "aside footer" auto / var(--side-width) minmax(0, 1fr); height: 100dvh; }
aside { grid-area: aside; border-right: 1px solid var(--line); }
footer { grid-area: footer; padding: 8px 14px 6px; border-top: 1px solid var(--line); }
.stage { grid-area: stage; position: relative; }

@media (min-width: 761px) {
  .toasts { max-width: calc(100vw - var(--side-width) - var(--room-for-numbers)); }

  /* The families' counts have no room under the other numbers, so they go beside them. */
  @media (max-height: 560px) {
    .stage .readout { max-height: none; }
    .readout .families { position: absolute; top: 0; left: calc(100% + 6px); max-height: 38dvh; padding: 9px 12px; border-radius: 11px; background: var(--glass); }

    /* That can leave the tools no room for their icons. */
    @media (max-width: 900px) {
      .tools .segmented svg { display: none; }
    }
  }
}

/* ## Narrow */

@media (max-width: 760px) {
  /* The tools and the colors share one row, under the notices. */
  :root { --room-left-of-notices: 12px; --room-under-notices: 58px; }

  main { grid-template: "stage" 62dvh "footer" auto "aside" auto / minmax(0, 1fr); height: auto; }
  aside { border: 0; border-top: 1px solid var(--line); }

  .stage .readout { inset: 0 0 auto; padding: 6px 12px; border-radius: 0; flex-direction: row; justify-content: space-between; }
  .readout dt { font-size: 9px; }
  .readout dd:not(.broken, .families *) { font-size: 14px; line-height: 1.3; }
  .readout dd.broken { font-size: 10px; }
  .readout .families { position: absolute; top: 100%; left: 0; display: flex; align-items: center; gap: 12px; max-width: 100%; padding: 6px 28px 8px 12px; background: var(--glass); mask-image: linear-gradient(to left, transparent, black 24px); }
  .readout .families dd { gap: 4px; }

  .stage .toolbar { top: auto; bottom: 8px; right: 8px; }
  .toolbar p { display: none; }
  .stage .looks { left: 6px; }
  .looks button { padding-inline: 6px; }

  .pad svg { width: 290px; }
  .notebook td.entry-actions { flex: 1 0 100%; order: 9; justify-content: start; }

  /* The figure is too narrow for that row on a small phone, and when it's sideways. So the colors
     go above the tools, and the notices above both. */
  @media (max-width: 500px), (min-width: 640px) and (max-height: 560px) {
    :root { --room-under-notices: 92px; }
    .stage .looks { bottom: 54px; right: 8px; left: auto; }
  }
}

/* ## Sideways */

@media (min-width: 640px) and (max-height: 560px) {
  main { grid-template: "footer stage" auto "aside stage" auto / max(var(--side-width), 30vw) minmax(0, 1fr); height: auto; }
  .stage { position: sticky; top: 0; height: 100dvh; }
  footer, aside { border: 0; border-right: 1px solid var(--line); }
  footer { padding-inline: 8px; border-bottom: 1px solid var(--line); }
}

/* ## Narrow or sideways */

/* The repeats and the buttons for the counts each have a row to themselves. */
@media (max-width: 760px), (max-height: 560px) {
  footer :is(.repeats, .counts) { flex-basis: 100%; }
  footer .counts { justify-content: space-between; }
  .counts button { height: 32px; }
}
