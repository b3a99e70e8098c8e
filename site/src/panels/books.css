/* They cover the map, and leave the advice, the bills and the charts in sight if there's room. */
#books {
  position: fixed;
  z-index: var(--books-layer);
  inset: var(--header-height) var(--sidebar-width) calc(var(--charts-height) + var(--bills-height) + var(--advice-height) + 4px) 0;
  container-type: inline-size;
  overflow: hidden auto;
  scroll-padding-top: 40px;
  font-size: 12.5px;
  line-height: 1.25;
  background: var(--ink);
  border-bottom: 1px solid var(--rim);
  outline: none;
}

/* On a desk, they're between the bills and the switch. */
#books.in-sidebar {
  --top: calc(var(--header-height) + var(--room-for-bills) + var(--more-room-for-fingers));
  inset: var(--top) var(--sidebar-margin) auto auto;
  width: calc(var(--sidebar-width) - 2 * var(--sidebar-margin));
  max-height: calc(100% - var(--top) - var(--charts-height) - var(--room-for-switch));
  border: 1px solid var(--rim);
  border-radius: 8px;
}

/* Their buttons need 320 pixels, so beside a smaller map they cover the sidebar too. */
@media (max-width: 575px) {
  #books { right: 0; }
}

/* In a very low window, as layout.css lists it, they need the charts' room too. */
@media (max-height: 540px) {
  #books { bottom: 0; }
  #books.in-sidebar { max-height: calc(100% - var(--top) - 4px); }
}

header { position: sticky; top: 0; z-index: 3; display: flex; align-items: center; justify-content: space-between; padding: 0 4px 0 12px; background: var(--ink); }
#books :global([role="tabpanel"]) { margin: 0; padding: 0; }

dl { display: grid; grid-template-columns: repeat(3, 1fr); gap: 4px; margin: 0; padding: 8px 12px; }
dl div { display: block; }
dt { font-size: inherit; color: var(--paper); }
dd { margin: 0; font-size: 16px; font-weight: 600; color: var(--crate); }
.rate, small { font-size: 10.5px; font-weight: 400; color: var(--quiet); }

.sites { margin: 0; padding: 0; }
.sites :global(table) { width: 100%; font-size: inherit; }
.sites :global(:is(th, td)) { height: auto; padding: 3px 4px; font-size: inherit; background: var(--ink); }
.sites :global(:is(th, td):first-child) { width: 100%; padding-left: 12px; }
.charged, small { display: flex; flex-wrap: wrap; column-gap: 8px; white-space: nowrap; }
.charged { align-items: center; justify-content: space-between; color: var(--paper); }
.charged span { min-width: 6em; }
.holiday { height: 20px; min-height: 0; margin-right: auto; padding: 0 6px; font-size: 11px; }
strong { color: var(--crate); }
.segmented { padding: 1px; }
.segmented button { min-width: 26px; height: 26px; min-height: 0; padding: 0 6px; font-size: 12px; }
.segmented [aria-pressed="true"], .holiday[aria-pressed="true"] { color: var(--ink); background: var(--paper); }

@container (max-width: 420px) {
  .sites { font-size: 11px; }
  dl { padding-inline: 6px; }
  dd { font-size: 14px; }
  small { font-size: 10px; }
  .sites :global(:is(th, td)) { padding-inline: 2px; }
  .sites :global(:is(th, td):first-child) { padding-left: 6px; }
  .charged { column-gap: 4px; }
  .holiday { height: 26px; padding: 0 4px; }
  .segmented button { min-width: 24px; height: 30px; padding: 0 4px; font-size: 11px; }
}
