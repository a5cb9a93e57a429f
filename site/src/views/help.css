.help { width: min(42rem, 100vw - 24px); max-width: none; }
h2 { font: 700 1.4rem var(--font-heading); outline: none; }
.help :is(p, ul) { margin: 4px 0; }
.help li { margin: 2px 0; }
.help h3 { margin: 12px 0 0; font: 700 1rem var(--font-heading); }
.wool { color: var(--wool); }

.ladder { display: grid; grid-template-columns: repeat(7, minmax(0, 1fr)); font-size: 0.8rem; }
.ladder > div { display: grid; justify-items: center; }
