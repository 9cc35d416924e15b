.handle { fill: none; outline: none; pointer-events: none }
.handle:focus-visible { stroke: #ffe86b; stroke-width: 10 }
.arrow { fill: #ffe86b; fill-opacity: 0.85; stroke: var(--ink); stroke-width: 4; stroke-linejoin: round; pointer-events: none }
.aim-knob:not(.locked) { cursor: grab }
.aim-knob circle { fill: white; stroke: var(--ink); stroke-width: 4 }
.aim-knob text { fill: var(--ink); font-size: 40px; font-weight: 800; text-anchor: middle; dominant-baseline: central }
