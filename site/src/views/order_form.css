.order { container-type: inline-size; }
.workbench { --wide-columns: minmax(0, 2.1fr) repeat(2, minmax(0, 1fr)); align-items: start; gap: 14px; }
.choices, .terms { display: flex; flex-direction: column; gap: 8px; outline: none; }
.pattern { display: flex; border-radius: 12px; }
.ready { font: 700 0.95rem var(--font-heading); }

button.best-order { justify-content: start; height: auto; padding: 6px 8px; font-size: 0.8rem; line-height: 1.25; text-align: left; white-space: normal; }
.best-order strong { flex: none; padding: 2px 10px; border: 1px solid #b9851a; border-radius: 99px; background: var(--gold); }

fieldset { display: flex; flex-flow: row wrap; gap: 4px; margin: 0; padding: 0; border: 0; }
fieldset:disabled { opacity: 0.5; }
legend { margin: 0 0 2px; padding: 0; color: var(--faded-ink); font-size: 0.8rem; font-weight: 400; }

.choice {
  position: relative;
  display: flex;
  flex: 1 0 auto;
  align-items: center;
  justify-content: center;
  gap: 4px;
  min-width: min-content;
  min-height: 34px;
  padding: 0 4px;
  border: 2px solid transparent;
  border-radius: 8px;
  background: #f0e1c0;
  font-size: 0.82rem;
}

.in-basket { display: flex; align-items: center; gap: 3px; }

/* The radio button is unseen, and covers its label. */
.choice input { position: absolute; inset: 0; width: 100%; height: 100%; margin: 0; opacity: 0; }
.choice:has(:checked) { border-color: var(--ink); background: #fffaf0; }
.choice:has(:focus-visible) { outline: 2px solid #c2452d; outline-offset: 1px; }

@media (max-width: 1260px) {
  .wools .choice { flex-direction: column; gap: 0; }
  :is(.wools, .styles) .choice { flex-basis: 30%; }
}

@media (max-width: 640px) {
  .choice { min-height: 42px; }
}

/* Forced colors give every choice the same border, so the chosen one is drawn in reverse. */
@media (forced-colors: active) {
  .choice:has(:checked) { forced-color-adjust: none; border-color: CanvasText; background: CanvasText; color: Canvas; outline-color: CanvasText; }
}
