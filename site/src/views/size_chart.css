h2 { display: flex; flex-wrap: wrap; align-items: baseline; justify-content: space-between; gap: 0 8px; margin: 0 0 6px; font-size: 0.9rem }
h2 small { color: var(--muted-foreground); font-size: 0.75rem; font-weight: 400 }

.bars { display: grid; grid-auto-flow: column; grid-auto-columns: minmax(0, 1fr); gap: 2px }
.bars button { display: flex; flex-direction: column; align-items: center; justify-content: end; gap: 2px; height: 92px; padding: 4px 0; border-radius: 8px; font-size: 0.8rem }
.bars button:enabled:hover, .bars [aria-pressed=true] { background: var(--muted) }

/* A bar outside the study can't be chosen, but its count is still there to be read. */
.bars button:disabled { opacity: 1 }
:disabled .bar { background: color-mix(in srgb, var(--muted-foreground) 25%, var(--background)) }
:disabled .size { color: var(--muted-foreground) }
.bars .in-study { border-radius: 8px 8px 0 0; box-shadow: 0 3px var(--primary) }

.count { color: var(--muted-foreground) }
.bar { flex: none; width: 60%; border-radius: 4px 4px 1px 1px; background: color-mix(in srgb, var(--primary) 40%, var(--background)); transition: height 150ms }
[aria-pressed=true] .bar { background: var(--primary) }
[aria-pressed=true] :is(.count, .size) { color: var(--primary-text); font-weight: 700 }
