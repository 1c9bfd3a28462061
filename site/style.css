@import "stet/look";

@palette { color: #4353c9; gray: cool }

:root {
  --source: #e5384f;
  --detector: #2277e8;
  --channel: #8cf0cf;
}

.app { display: flex; flex-direction: column; height: 100dvh }
.designer { flex: 1; display: grid; grid-template-columns: minmax(0, 1fr) 25rem; min-height: 0 }

/* A source's or a detector's shape and color, beside some text. */
.swatch { display: inline-block; flex: none; width: 0.85em; height: 0.85em }
.swatch.source { border-radius: 50%; background: var(--source) }
.swatch.detector { border-radius: 25%; background: var(--detector) }
