.ball-picture { flex: none; width: 1.15em; height: 1.15em; }
.ball circle { fill: var(--wool); stroke: var(--ink); stroke-width: 1.5; }
.ball path { fill: none; stroke: #fff9; stroke-width: 1.3; stroke-linecap: round; }

.wicker { fill: #dcab63; stroke: var(--ink); stroke-width: 1.5; stroke-linejoin: round; }
.weave { stroke: #a9743a; stroke-width: 3; stroke-linecap: round; stroke-dasharray: 12 7; }
.handle { fill: none; stroke: #a9743a; stroke-width: 4; }
