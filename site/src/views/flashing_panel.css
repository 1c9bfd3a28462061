.pairing { margin-bottom: 12px }

.summary { display: flex; align-items: start; justify-content: space-between; gap: 12px }
.summary p { display: grid; margin: 0 }
.summary small { color: var(--muted-foreground) }
.summary button { flex: none; min-width: 5.6rem }

.twins { display: grid; margin: 0 }

.groups { display: grid; gap: 4px; margin: 0; padding: 0; list-style: none }
.groups li { margin: 0 }
.groups button { display: grid; grid-template-columns: 4.6rem 1fr; align-items: center; width: 100%; padding: 6px 10px; border-radius: 8px; text-align: start }
.groups button:hover, .groups [aria-pressed=true] { background: var(--muted) }

.members { display: flex; flex-wrap: wrap; gap: 4px }
.members span { min-width: 2.4em; padding: 2px 6px; border: 1px solid var(--border); border-radius: 1em; font-size: 0.8rem; font-weight: 600; text-align: center }
[aria-pressed=true] .members span { border-color: var(--source); color: white; background: var(--source) }
