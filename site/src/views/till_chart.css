text { fill: var(--faded-ink); font-size: 13px; }
.rule { stroke: var(--thread); stroke-dasharray: 3 4; }
.thread { fill: none; stroke-linecap: round; stroke-linejoin: round; }
.yours .thread { stroke: #c2452d; stroke-width: 4.5; }
.rivals .thread { stroke: #1f7896; stroke-width: 2.5; stroke-dasharray: 5 6; }

@media (forced-colors: active) {
  text { fill: CanvasText; }
}
