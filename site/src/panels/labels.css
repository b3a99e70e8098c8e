/* The map hears the pointer, so that a drag can start or end on a plate. See `place_under`. */
.labels { position: fixed; inset: 0; overflow: clip; pointer-events: none; user-select: none; }
button {
  position: absolute;
  display: block;
  width: auto;
  min-height: 0;
  padding: 0 6px;
  translate: -50% -45%;
  font-size: 11px;
  line-height: 15px;
  white-space: nowrap;
  color: var(--paper);
  background: var(--ink);
  border: 1px solid #46606b;
  border-radius: 8px;
}
strong { color: var(--crate); }
.marked { border-color: var(--habit); }
.mark { position: absolute; top: -4px; left: -3px; width: 8px; height: 8px; rotate: 45deg; background: var(--habit); outline: 1px solid var(--ink); }
.owes { color: #ff737c; }

@media (max-width: 1100px), (max-height: 700px) {
  button { padding: 0 4px; font-size: 9px; line-height: 11px; translate: -50% -25%; }
}
