text { text-anchor: middle; dominant-baseline: central; user-select: none }

/* A press can remove any of these, and the picture never hears a touch on something that's gone. */
path, circle, g, text, .ghost-sensor { pointer-events: none }

.ring { fill: #ffffff1a; stroke: white; stroke-width: 2 }
.ghost-sensor { opacity: 0.6 }

.preview { fill: none; stroke: var(--channel); stroke-width: 3; stroke-dasharray: 6 5 }
.preview.too-close { stroke: var(--source) }
.preview.too-long { stroke: var(--unusable) }

.length rect { fill: var(--channel) }
.length.too-close rect { fill: #ffb3bd }
.length.too-long rect { fill: var(--unusable) }
.length text { fill: #0a0e1b; font-size: 12px; font-weight: 700 }

.name { fill: white; font-size: 12px; stroke: #283150; stroke-width: 4; paint-order: stroke }

.stroke { fill: #ffffff14; stroke: white; stroke-width: 2.5; stroke-dasharray: 7 5; stroke-linejoin: round }
.corners { stroke: white; stroke-width: 10; stroke-linecap: round }

@media (max-width: 560px) {
  .length > * { scale: 1.35 }
  .ring { r: 29px }
}
