.stitches { position: absolute; width: 0; height: 0; }

.hat { stroke: var(--ink); stroke-width: 2; stroke-linejoin: round; stroke-linecap: round; }
.wool { fill: var(--wool); }
.trim { fill: #fdf0d5; }
.pom-pom { fill: var(--wool); stroke: var(--wool); stroke-width: 20; stroke-dasharray: 0 21; }
.zigzag { fill: none; stroke: #fdf0d5; stroke-width: 3; }
