.toolbar { display: flex; flex-wrap: wrap; align-items: center; gap: 8px; padding: 12px 12px 0 }
.finder { width: 9rem; margin-inline-start: auto }
