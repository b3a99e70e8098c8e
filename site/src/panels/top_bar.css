/* Its height is `Lens.header_height`, which allows for a second row in a narrow window. */
header {
  position: fixed;
  inset: 0 0 auto;
  height: var(--header-height);
  display: flex;
  align-items: center;
  justify-content: space-between;
  padding: 0 16px;
  white-space: nowrap;
  background: color-mix(in srgb, var(--ink) 92%, transparent);
  border-bottom: 1px solid var(--hairline);
}
hgroup { display: block; }
h1 { margin: 0; font: italic 600 19px/1.2 Georgia, serif; color: var(--paper); }
p { margin: 0; font-size: 12px; color: var(--quiet); }

.ledger { display: flex; gap: 24px; margin: 0; text-align: center; line-height: 1.2; }
.ledger div { position: relative; display: flex; flex-direction: column-reverse; gap: 0; }
.ledger div + div::before { content: "+"; position: absolute; top: 2px; left: -18px; color: var(--quiet); }
.ledger div:nth-child(2)::before { content: "="; }
dt { font-size: 11px; color: var(--quiet); }
dd { margin: 0; font-size: 16px; font-weight: 600; color: var(--crate); }

.controls { display: flex; align-items: center; gap: 6px; }
label { flex: none; margin-right: 6px; font-size: 13px; color: var(--quiet); }

/* A narrow window, as layout.css lists it. */
@media (max-width: 900px) {
  header { flex-wrap: wrap; padding: 0 8px; }
  h1 { font-size: clamp(10px, 2.7vw, 19px); }
  .ledger { gap: 12px; }
  .ledger div + div::before { left: -10px; font-size: 10px; }
  dt { font-size: 9px; }
  dd { font-size: 11px; }
  .controls { width: 100%; justify-content: space-between; }
}

/* A touch screen's buttons keep their height, but there's no room for their width. */
@media (max-width: 380px) {
  .controls { gap: 2px; }
  label { margin-right: 0; }
  .controls button { width: 32px; min-width: 0; padding-inline: 0; }
}

.stock-key { display: flex; flex-wrap: wrap; justify-content: space-between; width: 150px; font-size: 11px; color: var(--quiet); }
.stock-key::before {
  content: "";
  width: 100%;
  height: 8px;
  margin: 6px 0 3px;
  border-radius: 4px;
  background: linear-gradient(to right, var(--famine), #f5913d, var(--steady), #6fd0c0, var(--flood));
}

/* A compact window, as layout.css lists it. */
@media (max-width: 1100px) {
  .stock-key { display: none; }
}
