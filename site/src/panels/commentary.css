/* The map and the books end `Lens.advice_height` above this, which has to follow its text. */
.commentary {
  position: fixed;
  inset: auto 0 calc(var(--charts-height) + var(--bills-height));
  padding: 14px calc(var(--sidebar-width) + 8px) 4px 8px;
  container-type: inline-size;
  line-height: 1.3;
  text-align: center;
  pointer-events: none;
  background: linear-gradient(transparent, var(--ink));
}
p { margin: 0; max-width: none; }
.peaks { font-size: 12.5px; color: var(--quiet); }
.advice { font-size: 16px; font-weight: 600; color: var(--paper); }
strong { color: var(--surge); }

/* The sidebar takes some of a desk's width, and the books take more. */
@container (max-width: 920px) {
  .peaks { font-size: 11px; }
  .advice { font-size: 13px; }
}

/* A narrow window, as layout.css lists it. */
@media (max-width: 900px) {
  .peaks { font-size: 10px; }
  .advice { font-size: 12px; }
}
