.results { grid-template-columns: repeat(auto-fit, minmax(min(100%, 380px), 1fr)); align-items: center; gap: 28px 48px; padding: clamp(18px, 4vw, 44px); }
.results :is(p, h2) { margin: 0; }

.applause { display: grid; gap: 10px; text-align: center; }
.applause h2 { font: 700 1.7rem var(--font-heading); }
.takings { font: min(4.5rem, 24vw)/1 var(--font-heading); }
.choices { display: flex; flex-wrap: wrap; justify-content: center; gap: 8px; margin-top: 10px; }

.parade { display: flex; align-items: end; justify-content: center; margin-bottom: 14px; }
.guest { overflow: visible; animation: cheer 0.6s 4; }

.books { display: grid; gap: 12px; }
.accounts { display: grid; grid-template-columns: 1fr auto; gap: 6px 0; margin: 0; }
.accounts :is(dt, dd) { margin: 0; color: var(--ink); font-size: 1rem; }
.accounts dd { text-align: right; }
.total { padding-top: 6px; border-top: 2px dashed var(--thread); font-weight: 700; }

@keyframes cheer { 50% { translate: 0 -14px; } }
