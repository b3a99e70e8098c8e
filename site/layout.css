/*
  The measures that more than one panel depends on. Look here before changing a panel's size.

  src/map/lens.stet works out the room that the panels leave for the map, and src/app.stet hands the
  styles its --header-height, --advice-height, --bills-height, --charts-height and --sidebar-width.

  A media query can't read a variable, so each sheet writes out the sizes at which it changes. This
  table has them all, and the sheets on one row have to change together. src/styles.tests checks it,
  and src/layout.tests tries windows on both sides of each size.

  | Window      | Query             | Sheets                                  | What changes
  | compact     | max-width: 1100px | labels.css top_bar.css                  | The plates shrink, and the stock key goes.
  | narrow      | max-width: 900px  | captions.css commentary.css top_bar.css | Text shrinks and the top bar wraps, as `Lens.is_narrow` expects.
  | very narrow | max-width: 575px  | books.css                               | The books' 320 pixels don't fit beside lens.stet's `plain_sidebar`.
  | narrowest   | max-width: 380px  | top_bar.css                             | The top bar's buttons narrow.
  | lowish      | max-height: 760px | inspector.css                           | The card's text shrinks.
  | low         | max-height: 700px | bills.css labels.css layout.css         | The bills and the plates shrink, and the books move up.
  | very low    | max-height: 540px | books.css inspector.css                 | The books and the card take the charts' room.
  | lowest      | max-height: 360px | bills.css                               | The Books button stays short.
  | touch       | pointer: coarse   | layout.css                              | The books move down, below taller bills.
*/
:root {
  /* The bills, the books, the switch and the card keep this far inside the sidebar's edges. */
  --sidebar-margin: 10px;

  /* In the sidebar, the bills begin this far below the top bar, and the books begin below the bills.
     So the room for the bills is their gap, their height in bills.css, and a gap beneath them. */
  --gap-above-bills: 10px;
  --room-for-bills: 118px;
  --more-room-for-fingers: 0px;

  /* The switch of captions.css stands on the charts, and the books and the card end above it. */
  --room-for-switch: 44px;

  /* With no sidebar, the switch and the Books button share the right end of the bills' strip. */
  --switch-width: clamp(104px, 31vw, 180px);

  /* The books lie over the other controls, and a card lies over the books. */
  --books-layer: 1;
  --card-layer: 2;
}

/* A low window has the bills in smaller type. */
@media (max-height: 700px) {
  :root { --gap-above-bills: 4px; --room-for-bills: 88px; }
}

/* On a touch screen, the Books button is taller, and so are the bills. */
@media (pointer: coarse) {
  :root { --more-room-for-fingers: 10px; }
}
