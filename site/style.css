@import "stet/look";
@palette { color: #f2b04e; gray: cool }

html, body { margin: 0; height: 100%; overflow: hidden; background: #0c161d; }
canvas { position: fixed; inset: 0; width: 100%; height: 100%; touch-action: none; }
canvas.on-target { cursor: pointer; }
.no-gpu { position: fixed; inset: 45% 0 auto; text-align: center; }
