.figure { stroke: var(--ink); stroke-width: 2; stroke-linejoin: round; stroke-linecap: round; }
.donned { animation: don 0.45s cubic-bezier(0.3, 1.4, 0.6, 1); }

@keyframes don { from { opacity: 0; transform: translateY(-60px) rotate(-20deg); } }
