.bench { display: block; width: 100%; background: var(--paper); touch-action: none; user-select: none }
.graph { fill: none; stroke: var(--paper-line) }
.cutaway { fill: currentColor; fill-opacity: 0.22; stroke: currentColor; stroke-width: 4; stroke-linejoin: round }
.bowl { fill: currentColor; opacity: 0.3 }
.center, .plumb { pointer-events: none }
.plumb { stroke: var(--rest); stroke-width: 1.6; stroke-dasharray: 1 4; stroke-linecap: round }
.pin { stroke: var(--tipping); stroke-width: 2 }
.pin[data-kind="stable"] { stroke: var(--rest) }
.hint { text-anchor: end; font-weight: 600 }
text { fill: var(--muted-foreground); font-size: 10.5px; dominant-baseline: central }
