.captions {
  position: fixed;
  inset: auto 0 0;
  display: grid;
  grid-auto-flow: column;
  grid-auto-columns: minmax(0, 1fr);
  border-top: 1px solid var(--hairline);
}
.captions > div + div { border-left: 1px solid var(--hairline); }
h2 { margin: 7px 6% 0; font-size: 13px; line-height: 1.2; color: var(--paper); }
p { margin: 0 6%; font-size: min(12px, 1vw); color: var(--quiet); white-space: nowrap; }
strong { font-size: 1.25em; color: var(--surge); }

@media (max-width: 900px) {
  h2 { margin-top: 4px; width: min-content; font-size: 10px; }
  p, strong { font-size: 10px; }
  .untouched { display: none; }
}
