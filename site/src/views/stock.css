.stock { --border: #e8dabd; }
.stock :global(:is(table, thead, tbody, tr, th, td)), .stock :global(div:has(> table)) { background: none; }
.stock :global(td) { padding-block: 2px; }

header { display: flex; align-items: center; justify-content: space-between; gap: 8px; }

.stock-cell { display: flex; align-items: center; gap: 6px; min-height: 36px; }
.size-cell { justify-content: end; }
.picture { flex: none; width: 42px; height: 36px; }
.place { color: var(--faded-ink); }

.plan { display: flex; flex-wrap: wrap; gap: 3px; color: var(--faded-ink); font-size: 0.75rem; overflow-wrap: normal; }
.stop { padding: 1px 7px; border-radius: 99px; background: #efe3c8; color: var(--ink); white-space: nowrap; }
.due { background: var(--gold); font-weight: 700; }
