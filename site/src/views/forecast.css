header { display: flex; flex-wrap: wrap; align-items: baseline; justify-content: space-between; gap: 2px 8px; }
.forecast > svg { width: 100%; max-height: 400px; }

.legend { display: flex; flex-wrap: wrap; gap: 0 9px; font-size: 0.75rem; }
.legend li { display: flex; align-items: center; gap: 4px; }
.legend i { width: 0.625rem; height: 0.625rem; border-radius: 50%; }
.key-hatless { background: var(--ink); }
.key-met { border: 1.5px solid var(--gain); background: #fff; }
.legend .key-party { border-radius: 3px; background: var(--gold); }

text { fill: var(--ink); text-anchor: middle; }
.size { font-size: 14px; font-weight: 700; }
.date { font-size: 10.5px; }
.rule { stroke: var(--thread); stroke-dasharray: 3 4; }
.today { fill: #c9a86a; opacity: 0.22; }
.past { opacity: 0.18; }
.party { fill: var(--gold); }
.hatless { fill: var(--ink); }
.met { fill: #fff; stroke: var(--gain); stroke-width: 1.5; }

.thread { fill: none; stroke: var(--wool); stroke-linecap: round; stroke-linejoin: round; }
.yarn { stroke-width: 5; }
.twist { stroke: #fff8; stroke-width: 1.5; stroke-dasharray: 3 6; }
.loop { fill: color-mix(in srgb, var(--wool) 18%, #fff); stroke-width: 2.5; }

.caption { min-height: 2.7em; }

/* Forced colors wipe out the legend's backgrounds, and leave an SVG's colors as they are. */
@media (forced-colors: active) {
  text, .hatless { fill: CanvasText; }
  .hatless { stroke: Canvas; stroke-width: 2; paint-order: stroke; }
  .met { fill: Canvas; stroke: CanvasText; }
  .party { fill: Canvas; stroke: LinkText; stroke-width: 2; rx: 2px; }
  .today { fill: none; stroke: CanvasText; opacity: 0.5; }
  .rule { stroke: CanvasText; opacity: 0.4; }
  .past { opacity: 0.7; }
  .thread { stroke: Highlight; }
  .twist { stroke: Canvas; }
  .loop { fill: Canvas; }

  .key-hatless { background: CanvasText; }
  .legend .key-party { border: 2px solid LinkText; border-radius: 1px; }
}
