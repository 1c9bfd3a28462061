.chosen { color: var(--primary-text); font-weight: 700 }

.length { padding: 2px 8px; border-radius: 6px }
.usable { color: light-dark(#0b5c41, #8cf0cf); background: light-dark(#d3f7ea, #143d33); font-weight: 600 }
.too_close { color: light-dark(#b3182d, #ff8f9d); text-decoration: line-through }
.too_far { color: var(--muted-foreground); font-style: italic }
