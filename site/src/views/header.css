.top { display: flex; align-items: center; gap: 8px 16px; padding: 8px 12px 8px 16px; border-bottom: 1px solid var(--border) }
h1 { display: flex; align-items: center; gap: 8px; margin: 0; font-size: 1.1rem; white-space: nowrap }
h1 :global(svg) { color: var(--primary-text) }
.plan-name { width: 14rem }
.actions { display: flex; gap: 4px; margin-inline-start: auto }
.screens { align-self: stretch; margin-block: -8px -9px; margin-inline-start: auto }

@media print { .top { display: none } }
