.regions { display: grid; gap: 12px; margin: 0; padding: 0; list-style: none; outline: none }
.regions:empty { display: none }
.regions li { display: grid; grid-template-columns: auto minmax(0, 1fr) auto auto; align-items: center; gap: 2px 6px; margin: 0 }
.regions input { padding-inline: 4px; font-weight: 600 }

.ring { width: 14px; height: 14px; border: 3px solid var(--region); border-radius: 50% }
.percent { font-variant-numeric: tabular-nums }

.meter { grid-column: 1 / -1; height: 6px; overflow: hidden; border-radius: 3px; background: var(--muted) }
.meter div { height: 100%; background: var(--region); transition: width 150ms }
.gap { grid-column: 1 / -1; color: var(--muted-foreground) }
