.captions {
  position: fixed;
  inset: auto 0 0;
  height: var(--charts-height);
  display: grid;
  grid-auto-flow: column;
  grid-auto-columns: minmax(0, 1fr);
  border-top: 1px solid var(--hairline);
}
.captions > div + div { border-left: 1px solid var(--hairline); }
h2 { margin: 7px 6% 0; font-size: 13px; line-height: 1.2; color: var(--paper); }
p { margin: 0 6%; font-size: min(12px, 1vw); color: var(--quiet); white-space: nowrap; }
strong { font-size: 1.25em; color: var(--surge); }

/* The books and the card leave this --room-for-switch, which has to follow its height. */
.scope {
  position: fixed;
  right: var(--sidebar-margin);
  bottom: calc(var(--charts-height) + 4px);
  display: flex;
  align-items: center;
  gap: 8px;
  font-size: 13px;
  color: var(--quiet);
}
.in-strip { right: 3px; bottom: calc(var(--charts-height) + 1px); }
.in-strip .segmented { width: var(--switch-width); padding: 1px; }
.in-strip button { flex: 1; min-width: 0; height: 26px; min-height: 0; padding: 0; font-size: clamp(10px, 2.8vw, 13px); }

/* A narrow window, as layout.css lists it. */
@media (max-width: 900px) {
  h2 { margin-top: 4px; width: min-content; font-size: 10px; }
  p, strong { font-size: 10px; }
  .untouched { display: none; }
}
