@import "stet/look";

@palette { color: #c2452d; gray: warm }

:root {
  --font-heading: "Iowan Old Style", "Palatino Linotype", Georgia, "DejaVu Serif", serif;
  --radius: 10px;
  --ink: #3a2a28;
  --faded-ink: #6f5c52;
  --paper: #fdf6e6;
  --thread: #d9c7a5;
  --gold: #f2b935;
  --gain: #27693f;
  --on-felt: #f6ecd8;
}

.wool-lambswool { --wool: #c2452d; }
.wool-merino { --wool: #1f7896; }
.wool-cashmere { --wool: #84479f; }

/* The table that the game is played on. It darkens in the evening. */
.felt {
  min-height: 100dvh;
  padding: 12px max(12px, (100% - 1240px) / 2) 40px;
  background: url(/stitch.svg) #23504a;
  color: var(--ink);
  transition: background-color 0.8s;
}

.felt.phase-evening { background-color: #292b52; }

.board { display: grid; grid-template-columns: minmax(0, 1fr) minmax(340px, 34%); align-items: start; gap: 16px; }
.play-area, .sidelines { display: grid; grid-template-columns: minmax(0, 1fr); gap: 16px; }
.board :is(ul, ol) { margin: 0; padding: 0; list-style: none; }
.board :is(p, li, h2) { margin: 0; }

.panel {
  display: grid;
  grid-template-columns: minmax(0, 1fr);
  gap: 8px;
  padding: 16px 18px;
  border-radius: 16px;
  background: var(--paper);
  box-shadow: 0 4px 14px #0005;
  outline: 2px dashed var(--thread);
  outline-offset: -7px;
}

.felt dialog { background: var(--paper); color: var(--ink); }
.panel h2 { font-size: 1.15rem; font-weight: 700; }
.note { color: var(--faded-ink); font-size: 0.82rem; line-height: 1.35; }
.notice { padding: 6px 12px; border-radius: 8px; background: #fbe6ad; font-size: 0.88rem; }

button:not(.plain, .ghost, .primary, th *) { background: #f0e1c0; color: var(--ink); }
button:not(.plain, .ghost, .primary, th *):enabled:hover { background: #e6d2a6; }
button.primary { border-color: #b9851a; background: var(--gold); color: var(--ink); font-weight: 700; }
button.primary:hover { background: #ffcd57; }

/* The columns of the stall and the order form. Each sets its own --wide-columns. */
.wares { display: grid; grid-template-columns: var(--wide-columns); }

/*
  Two rules give two columns, and neither covers the other. The first asks for a narrow window, as a
  phone's, whatever its font size. The second asks for a panel that's narrow for its text, as large
  text makes it even in a wide window. CSS can't put both questions in one rule.
*/
@media (max-width: 640px) {
  .wares { grid-template-columns: repeat(2, minmax(0, 1fr)); }
  .wares > .wide { grid-column: 1 / -1; }
}

@container (max-width: 33rem) {
  .wares { grid-template-columns: repeat(2, minmax(0, 1fr)); }
  .wares > .wide { grid-column: 1 / -1; }
}

@container (max-width: 16rem) {
  .wares { grid-template-columns: minmax(0, 1fr); }
}

@media (min-width: 981px) {
  .board { grid-template-rows: auto auto auto 1fr; }
  .sidelines { position: sticky; top: 12px; grid-row: span 4; }
}

@media (max-width: 980px) {
  .board { grid-template-columns: minmax(0, 1fr); }
}

@media (prefers-reduced-motion: reduce) {
  *, ::before, ::after { animation: none !important; transition: none !important; }
}
