aside { display: grid; grid-template-columns: minmax(0, 1fr); grid-auto-rows: max-content; gap: 16px; padding: 16px 20px 24px; overflow-y: auto }

.totals { display: flex; justify-content: space-between; gap: 12px; margin: 0 }
.totals dt { display: flex; align-items: center; gap: 5px; color: var(--muted-foreground); font-size: 0.8rem; font-weight: 400 }
.totals dd { margin: 0; font-size: 1.6rem; font-weight: 650; line-height: 1.25; font-variant-numeric: tabular-nums }
.totals small { color: var(--muted-foreground); font-size: 0.8rem; font-weight: 400 }
.totals .every-cap { display: block; white-space: nowrap }
