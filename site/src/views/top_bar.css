.top-bar { display: flex; flex-wrap: wrap; align-items: center; gap: 6px 18px; margin-bottom: 12px; color: var(--on-felt); }
.top-bar p { margin: 0; }

.shop-sign { display: flex; flex: 1; align-items: end; }
.logo { flex: none; width: 54px; margin: 0 -14px 0 -6px; }
h1 { margin: 0 0 2px 8px; color: inherit; font-size: 1.6rem; font-weight: 700; white-space: nowrap; }

.date { display: grid; line-height: 1.25; text-align: right; outline: none; }
.date strong { font: 700 1.05rem var(--font-heading); }
.date span { font-size: 0.8rem; }

.till { display: flex; align-items: center; gap: 10px; padding: 2px 16px; border-radius: 99px; background: var(--paper); color: var(--ink); }
.amount { font-size: 1.5rem; animation: ring 0.4s; }

.target { display: grid; line-height: 1.2; text-align: center; }
.target span { font-size: 0.8rem; }
.target strong { font-size: 1.1rem; }
.tools { display: flex; gap: 6px; }

@keyframes ring { 40% { scale: 1.3; } }

@media (max-width: 800px) {
  .top-bar { column-gap: 8px; }
  .shop-sign { flex-basis: calc(100% - 110px); }
  .date, .till, .target { order: 1; }
  .logo + .logo { display: none; }
  .logo { width: 42px; margin: 0 -11px 0 -4px; }
  h1 { margin-left: 14px; font-size: 1.1rem; }
  .date { flex: 1 0 auto; text-align: left; }
  .date strong { font-size: 0.85rem; }
  .till { gap: 6px; padding: 2px 10px; }
  .amount { font-size: 1.15rem; }
}
