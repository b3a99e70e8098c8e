/*
  The measures that more than one panel depends on. Look here before changing a panel's size.

  src/map/lens.stet works out the room that the panels leave for the map, and src/app.stet hands the
  styles its --header-height, --advice-height, --bills-height, --charts-height and --sidebar-width.
*/
:root {
  /* The bills, the books, the switch and the card keep this far inside the sidebar's edges. */
  --sidebar-margin: 10px;

  /* In the sidebar, the bills begin this far below the top bar, and the books begin below the bills.
     So the room for the bills is their gap, their height in bills.css, and a gap beneath them. */
  --gap-above-bills: 10px;
  --room-for-bills: 118px;
  --more-room-for-fingers: 0px;

  /* The switch of captions.css stands on the charts, and the books and the card end above it. */
  --room-for-switch: 44px;

  /* With no sidebar, the switch and the Books button share the right end of the bills' strip. */
  --switch-width: clamp(104px, 31vw, 180px);

  /* The books lie over the other controls, and a card lies over the books. */
  --books-layer: 1;
  --card-layer: 2;
}

/* A low window has the bills in smaller type. */
@media (max-height: 700px) {
  :root { --gap-above-bills: 4px; --room-for-bills: 88px; }
}

/* On a touch screen, the Books button is taller, and so are the bills. */
@media (pointer: coarse) {
  :root { --more-room-for-fingers: 10px; }
}
