@import "stet/look";

@palette { color: #4353c9; gray: cool }

:root {
  --source: #e5384f;
  --detector: #2277e8;
  --channel: #8cf0cf;
  --unusable: #c3c9de;
  --gap: #ffb224;
}

.app { display: flex; flex-direction: column; height: 100dvh }
.screen { flex: 1; min-height: 0; margin: 0; padding: 0; overflow-y: auto }
.designer { height: 100%; display: grid; grid-template-columns: minmax(0, 1fr) 25rem; min-height: 0 }

/* On a narrow screen the sidebar goes under the head, and the whole page scrolls. */
@media (max-width: 900px) {
  .app { height: auto }
  .screen { overflow: visible }
  .designer { grid-template-columns: minmax(0, 1fr); height: auto }
}

/* A source's or a detector's shape and color, beside some text. */
.swatch { display: inline-block; flex: none; width: 0.85em; height: 0.85em }
.swatch.source { border-radius: 50%; background: var(--source) }
.swatch.detector { border-radius: 25%; background: var(--detector) }

/* A field that looks like plain text until it's pointed at. */
.quiet { min-width: 0; text-overflow: ellipsis }
.quiet:not(:hover, :focus) { border-color: transparent; background: none; box-shadow: none }

/* What's painted on the scalp stops at its rim. views/scene.stet draws these clip paths. */
.on-head { clip-path: url(#head-rim) }
.on-map { clip-path: url(#map-rim) }

@media print {
  .app, .screen { display: block; height: auto; overflow: visible }
}
