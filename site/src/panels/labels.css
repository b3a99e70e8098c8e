/* The map hears the pointer, so that a drag can start or end on a plate. See `plates.place_under`. */
.labels { position: fixed; inset: 0; overflow: clip; pointer-events: none; user-select: none; }
button {
  position: absolute;
  display: block;
  width: auto;
  min-height: 0;
  padding: 0 6px;
  translate: -50% -45%;
  font-size: 11px;
  line-height: 15px;
  white-space: nowrap;
  color: var(--paper);
  background: var(--ink);
  border: 1px solid var(--rim);
  border-radius: 8px;
}
strong { color: var(--crate); }
/* It keeps its size, to be measured, and Tab still reaches it. */
.crowded-out { opacity: 0; }
.marked { border-color: var(--habit); }
.mark { position: absolute; top: -5px; left: -4px; width: 7px; height: 7px; rotate: 45deg; background: var(--habit); outline: 1px solid var(--ink); }
/* It hangs like a sign above the plate, which has no room to grow on a phone. */
.shut { position: absolute; bottom: 100%; left: 50%; padding: 0 3px; translate: -50% 1px; font-size: 9px; line-height: 10px; font-weight: 700; text-transform: uppercase; color: var(--ink); background: var(--paper); border-radius: 2px; }
.owes { color: #ff737c; }

/* A compact or a low window, as layout.css lists them. */
@media (max-width: 1100px), (max-height: 700px) {
  button { padding: 0 4px; font-size: 9px; line-height: 11px; translate: -50% -25%; }
}
.cramped { padding: 0 2px; font-size: 9px; line-height: 10px; translate: -50% -2px; border-radius: 5px; }
.stacked { text-align: center; letter-spacing: -0.1px; }
.stacked strong { display: block; }
.cramped .shut { min-width: 3em; padding: 0 1px; font-size: 8px; line-height: 9px; }
