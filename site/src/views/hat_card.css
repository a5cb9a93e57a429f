.hat-card {
  container-type: inline-size;
  display: flex;
  flex: 1;
  flex-direction: column;
  overflow: hidden;
  border: 3px solid var(--wool);
  border-radius: 12px;
  background: radial-gradient(circle at 50% 33%, color-mix(in srgb, var(--wool) 20%, #fffaf0), #fffaf0 55%);
  box-shadow: 0 3px 8px #0004;
  color: var(--ink);
  font-weight: 400;
  line-height: 1.15;
  text-align: center;
  white-space: normal;
}

.corners { display: flex; align-items: center; gap: 5px; padding: 6px 7px 0; font-size: 1.1rem; }
.wearer { flex: 1; font-size: 0.8rem; text-align: left; }
.picture { width: 100%; height: 78px; }
.wool { color: var(--wool); font-size: 0.68rem; font-weight: 700; letter-spacing: 0.06em; text-transform: uppercase; }
.style { font: 700 1rem/1.2 var(--font-heading); }
.trick { flex: 1; align-content: center; min-height: 3.2rem; padding: 2px 7px; font-size: 0.75rem; }
.pace { padding: 5px 0 3px; background: var(--wool); color: #fff; font-size: 0.72rem; }

@container (max-width: 7.625rem) {
  .corners { gap: 3px; padding: 4px 4px 0; font-size: 0.9rem; }
  .wearer { font-size: 0.7rem; }
  .picture { height: 54px; }
  .style { font-size: 0.85rem; }
  .trick { padding-inline: 3px; font-size: 0.7rem; }
}
