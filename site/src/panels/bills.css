/* The books are placed below these by --room-for-bills, which has to follow their height. */
.bills {
  position: fixed;
  top: calc(var(--header-height) + var(--gap-above-bills));
  right: var(--sidebar-margin);
  display: grid;
  grid-template-columns: repeat(2, minmax(0, 1fr));
  align-items: center;
  gap: 4px 16px;
  width: calc(var(--sidebar-width) - 2 * var(--sidebar-margin));
  padding: 6px 12px 8px;
  font-size: 12.5px;
  line-height: 1.3;
  white-space: nowrap;
  background: color-mix(in srgb, var(--ink) 94%, transparent);
  border: 1px solid var(--rim);
  border-radius: 8px;
}
h2 { margin: 0; font-size: inherit; font-weight: 400; line-height: 26px; color: var(--quiet); }
button { justify-self: end; }
dl { display: block; grid-column: span 2; margin: 0; padding-top: 4px; border-top: 1px solid var(--hairline); }
dl div { display: flex; justify-content: space-between; gap: 0; color: var(--quiet); }
dt, dd { margin: 0; font-size: inherit; color: inherit; }
.broad dl, .strip dl { grid-column: auto; }
.due { font-size: 1.12em; font-weight: 600; }
.due dt { color: var(--paper); }
.due dd { color: var(--crate); }
dl .saving { font-weight: 600; color: var(--signal); }
dl .loss { font-weight: 600; color: #ff737c; }

/* A low window, for which layout.css leaves less --room-for-bills. */
@media (max-height: 700px) {
  .bills { gap: 2px 16px; padding-block: 2px; font-size: 11px; line-height: 1.15; }
}

/* Here a touch screen's taller button would push the bills under the switch. */
@media (max-height: 360px) {
  button { height: 26px; min-height: 0; }
}

/* With no sidebar, the firms are side by side below the map, with the button and the switch to their right. */
.strip {
  inset: auto 0 var(--charts-height);
  gap: 2.5vw;
  width: auto;
  height: var(--bills-height);
  padding: 0 calc(var(--switch-width) + 2.5vw) 0 4px;
  font-size: clamp(8px, 2.6vw, 12px);
  line-height: 1.3;
  background: var(--ink);
  border-width: 1px 0 0;
  border-color: var(--hairline);
  border-radius: 0;
}
.strip dl { padding: 0; border: 0; }
.strip .due { font-size: inherit; }
.strip button { position: absolute; top: 2px; right: 3px; width: var(--switch-width); height: 25px; min-height: 0; }
