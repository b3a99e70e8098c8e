aside {
  position: fixed;
  z-index: var(--card-layer);
  right: var(--sidebar-margin);
  bottom: calc(var(--charts-height) + var(--room-for-switch) + 4px);
  width: calc(var(--sidebar-width) - 2 * var(--sidebar-margin));
  padding: 10px 12px;
  font-size: 12.5px;
  line-height: 1.4;
  pointer-events: none;
  background: var(--ink);
  border: 1px solid var(--rim);
  border-radius: 8px;
}
.solid { pointer-events: auto; cursor: pointer; touch-action: manipulation; }

h2 { column-span: all; margin: 0; font-size: 14px; color: var(--paper); }

/* A shut shop's day is beside its name, since a low window has no room for another line. */
hgroup { column-span: all; display: flex; align-items: center; gap: 8px; margin: 0; }
hgroup .shut { margin: 0; padding: 0 4px; font-size: 11px; font-weight: 600; color: var(--ink); background: var(--paper); border-radius: 2px; }

dl { display: block; break-inside: avoid; margin: 5px 0 0; padding-top: 5px; border-top: 1px solid var(--hairline); }
dl div { display: flex; justify-content: space-between; }
dt { font-size: inherit; color: var(--quiet); }
dd { margin: 0; color: var(--paper); }
.verdict dt, .verdict dd { font-size: 14px; font-weight: 600; color: var(--crate); }
p { break-inside: avoid; margin: 4px 0 0; color: var(--quiet); }
.habits span { display: block; color: var(--quiet); }
.changed { color: var(--habit); }
.hint { color: var(--signal); }

@media (max-height: 760px) {
  aside { padding-block: 6px; font-size: 11px; line-height: 1.25; }
}

/* A very low window, as layout.css lists it, has no room for a card between its controls and its charts. */
@media (max-height: 540px) {
  aside { bottom: 4px; padding-block: 4px; line-height: 1.1; }
}

/* Two columns make it low enough to lie under the books, or over the charts and short of the map. */
.broad { padding: 6px 10px; columns: 2; font-size: 11px; line-height: 1.25; }
.below-map { right: 4px; bottom: 4px; width: 460px; max-width: calc(100% - 8px); }
