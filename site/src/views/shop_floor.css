.shop-floor {
  --floor: 56px;
  container-type: inline-size;
  position: relative;
  overflow: hidden;
  border: 4px solid #7b5236;
  border-radius: 16px;
  background: repeating-linear-gradient(#b98457 0 16px, #a9764b 16px 18px);
  box-shadow: 0 4px 14px #0005;
}

.room { position: absolute; width: 100%; height: calc(100% - var(--floor)); }

.shop-floor .queue {
  position: relative;
  display: flex;
  align-items: end;
  justify-content: space-evenly;
  aspect-ratio: 800 / 320;
  width: 100%;
  min-height: 205px;
  padding: 0 6px 8px;
}

.visitor { display: flex; flex-direction: column; align-items: center; gap: 4px; min-width: 11%; animation: arrive 0.6s ease-out; }
.person { max-width: 100%; overflow: visible; transform-origin: bottom; }
.served .person { animation: hop 0.45s 0.3s; }
.refusing .person { animation: shudder 0.5s 0.35s; }

.ticket {
  display: flex;
  align-items: center;
  gap: 5px;
  height: 2rem;
  padding: 0 5px 0 8px;
  border-radius: 8px;
  background: var(--paper);
  font-size: 0.95rem;
}

.served .ticket { padding-right: 8px; background: var(--gain); color: #fff; }

.announcement { position: absolute; inset: 10px 10px auto; display: flex; justify-content: center; }
.announcement p { padding: 6px 16px; border: 2px solid var(--ink); border-radius: 20px; font: 700 1rem var(--font-heading); text-align: center; }
.complaint { background: #fff; }
.welcome { background: var(--paper); }
.party { background: var(--gold); }

@keyframes arrive { from { opacity: 0; translate: 50px 0; } }
@keyframes hop { 50% { translate: 0 -12px; } }
@keyframes shudder { 25% { rotate: -4deg; } 75% { rotate: 4deg; } }

@container (max-width: 47.5rem) {
  .room { --floor: 64px; }
  .ticket, .served .ticket { flex-direction: column; justify-content: center; gap: 0; height: 2.625rem; padding: 0 3px; }
  /* Seven tickets have to fit side by side. */
  .ticket > :first-child { font-size: min(0.66rem, 3.7cqw); line-height: 1.2; }
  .announcement p { padding: 4px 10px; font-size: 0.75rem; }
}
