.top { display: flex; align-items: center; gap: 8px 16px; padding: 8px 12px 8px 16px; border-bottom: 1px solid var(--border) }
h1 { display: flex; align-items: center; gap: 8px; margin: 0; font-size: 1.1rem; white-space: nowrap }
h1 :global(svg) { color: var(--primary-text) }
.plan-name { width: 14rem }
.actions { display: flex; gap: 4px; margin-inline-start: auto }
.screens { align-self: stretch; margin-block: -8px -9px; margin-inline-start: auto }

@media print { .top { display: none } }

@media (max-width: 900px) {
  .top { flex-wrap: wrap; gap: 4px; padding: 8px 8px 0 12px }
  .plan-name { order: 1; flex: 1 1 14rem }
  .screens { order: 2; flex: 1 1 18rem; margin: 0 0 -1px }
  .actions { flex: 1 0 calc(100% - 9rem); justify-content: end; gap: 0 }
}

@media (max-width: 440px) {
  h1 { font-size: 1rem; gap: 4px }
  .actions :global(button) { padding-inline: 6px }
  .actions :global(.icon) { width: 32px; min-width: 0 }
}
