.shell { fill: none; stroke: var(--ink); stroke-width: 3; stroke-linejoin: round }
.band { fill: #fffaf0 }
.shade { fill: #2a1245; opacity: 0.14 }
.base-shade { fill: #2a1245; opacity: 0.26 }
.brim { stroke: var(--ink); stroke-width: 7; stroke-linecap: round }
.face { fill: var(--ink); stroke-linecap: round }
.eyes { stroke: var(--ink); stroke-width: 8 }
.mouth { fill: none; stroke: var(--ink); stroke-width: 3 }
.rest-dot { fill: var(--rest); stroke: white; stroke-width: 3 }
.x-ray { fill: #10203f; fill-opacity: 0.68; stroke: #a6ecff; stroke-width: 3; stroke-linejoin: round }
.hidden-weight { fill: #e6faff }
