.rest-sign { fill: var(--rest); stroke: none }
.tipping-sign { fill: var(--tipping); stroke: var(--tipping); stroke-width: 2; stroke-linejoin: round }
.center-disc { fill: #ffd94a; stroke: var(--ink); stroke-width: 1.5 }
.center-quarters { fill: var(--ink) }
