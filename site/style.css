@import "stet/look";
@import "./layout.css";
@palette { color: #f2b04e; gray: cool }

html, body { margin: 0; height: 100%; overflow: hidden; background: #0c161d; }
canvas { position: fixed; inset: 0; width: 100%; height: 100%; touch-action: none; }
canvas.on-target { cursor: pointer; }
.no-gpu { position: fixed; z-index: var(--card-layer); inset: 45% 0 auto; text-align: center; pointer-events: none; }
/* Messages begin below the top bar, even where it has two rows. */
.toasts { --toasts-inset: 6rem calc(var(--sidebar-width) + 1rem) auto auto; }

/* These match src/scene/palette.stet. */
:root {
  --ink: #0c161d;
  --paper: #f6f1e4;
  --rim: #46606b;
  --famine: #f0434f;
  --steady: #b5a37e;
  --flood: #35b6f2;
  --surge: #ff7ad0;
  --signal: #a6f25c;
  --habit: #c9a8ff;
  --crate: #f2b04e;
}

:root {
  --quiet: #9fb2ba;
  --hairline: #24363f;
  font-variant-numeric: tabular-nums;
}
