.study { display: flex; align-items: center; gap: 4px; margin-top: 12px; font-size: 0.85rem }
.study p { display: flex; flex: 1; align-items: center; gap: 6px; margin: 0 }
.study b { white-space: nowrap }
.study-mark { flex: none; width: 18px; border-top: 3px solid var(--primary) }

.ends { display: grid; grid-template-columns: 1fr 1fr; gap: 12px }
.ends select { width: 100% }
