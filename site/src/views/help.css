.help { width: min(50rem, 100vw - 2rem); max-width: none }
header { display: flex; align-items: center; justify-content: space-between }
h2 { margin: 0 }
h3 { margin: 0 0 2px; font-size: 0.95rem }
p { margin: 0 0 14px; color: var(--muted-foreground) }
