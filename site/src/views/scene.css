text { text-anchor: middle; user-select: none; pointer-events: none }
path { stroke-linecap: round; stroke-linejoin: round }

.feature { fill: #a4acc6; stroke: #8a93b1; stroke-width: 2 }
.expression { fill: none; stroke: #525b7a; stroke-width: 3.5 }
.hem { fill: none; stroke: #56638f; stroke-width: 6 }

.holder ellipse { fill: #121829; stroke: #7180b0; stroke-width: 1.75 }
.holder text { fill: #a7b2d6; font-size: 11px; stroke: #283150; stroke-width: 3; paint-order: stroke }

.channel { fill: none; stroke: var(--channel); stroke-width: 4 }
.channel.unusable { stroke: var(--unusable); stroke-width: 2 }
.too-close { fill: none; stroke: var(--source); stroke-width: 3; stroke-dasharray: 4 6 }

.sensor :is(circle, rect) { stroke: white; stroke-width: 2 }
.source circle { fill: var(--source) }
.detector rect { fill: var(--detector) }
.sensor text { fill: white; font-size: 12.5px; font-weight: 700; dominant-baseline: central }
.idle :is(circle, rect) { stroke-dasharray: 3 4 }

.glow path { fill: #ff4f64; fill-opacity: 0.12 }
.glow path:last-child { stroke: #ff8f9d; stroke-opacity: 0.6 }
.channel.dimmed { opacity: 0.2 }
.source.dimmed circle { fill: #4d2c44; stroke: #8d7893 }

/* The picture is half its usual size on a phone, so what has to be read is drawn larger. */
@media (max-width: 560px) {
  .sensor > * { scale: 1.4 }
  .holder text { font-size: 16px; translate: 0 8px }
}
