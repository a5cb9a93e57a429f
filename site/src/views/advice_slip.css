.slip { display: flex; flex: 1; flex-direction: column; gap: 3px; font-size: 0.8rem; }
.slip li { display: flex; flex-wrap: wrap; align-items: center; gap: 0 5px; padding: 0 3px; }
.when { flex: none; min-width: 3.5em; color: var(--faded-ink); white-space: nowrap; }
.what { flex: 1; }
.what + span { margin-left: auto; }
.slip .price { margin-top: auto; color: var(--faded-ink); }
.slip .verdict { padding-top: 3px; border-top: 2px dashed var(--thread); color: var(--faded-ink); font-size: 1rem; font-weight: 700; }
.slip .gains { color: var(--gain); }

@media (max-width: 1160px) {
  .slip { font-size: 0.72rem; }
  .slip li { gap: 0 3px; padding: 0; }
}
