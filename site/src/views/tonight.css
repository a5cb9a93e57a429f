li { display: flex; align-items: center; justify-content: space-between; gap: 12px; padding-block: 5px; font-size: 0.9rem; }
li + li { border-top: 1px solid #e8dabd; }
.take-back { flex: none; }
