.counter { display: grid; gap: 12px; }
.hand { display: flex; flex-wrap: wrap; justify-content: center; gap: 12px; }

.hand li {
  display: flex;
  flex: 1 1 0;
  min-width: 6rem;
  min-height: 250px;
}

.hand li:empty { margin-bottom: 32px; min-height: 222px; border: 2px dashed #fff4; border-radius: 12px; }

.hand-card {
  position: relative;
  display: flex;
  flex-direction: column;
  align-items: stretch;
  gap: 6px;
  width: 100%;
  padding: 0;
  border-radius: 12px;
  background: none;
  transition: translate 0.15s;
}

.hand-card:hover { translate: 0 -5px; }
.dealt { display: flex; flex: 1; animation: deal 0.35s ease-out; }
.hand-card:not(.fits) .dealt { filter: brightness(0.8) saturate(0.7); }

.offer { padding: 4px 0; border-radius: 99px; color: var(--on-felt); font-size: 0.85rem; line-height: 1.125rem; text-align: center; }
.fits .offer { background: var(--paper); color: var(--ink); font-weight: 700; }

.ribbon {
  position: absolute;
  top: -0.6875rem;
  align-self: center;
  padding: 0 8px;
  border-radius: 99px;
  background: var(--gold);
  color: var(--ink);
  font-size: 0.72rem;
  font-weight: 700;
  line-height: 1.0625rem;
  white-space: nowrap;
}

.controls { display: flex; flex-wrap: wrap; align-items: center; justify-content: end; gap: 8px; }
.hint { flex: 1 1 16rem; color: var(--on-felt); }

@keyframes deal { from { opacity: 0; transform: translateY(30px) rotate(6deg); } }

@media (max-width: 640px) {
  .hand { gap: 8px; }
  .hand li, .hand li:empty { flex: 0 0 calc((100% - 16px) / 3); min-height: 0; }
}
