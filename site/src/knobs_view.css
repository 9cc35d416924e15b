.track { stroke: var(--line); stroke-width: 3; stroke-linecap: round; opacity: 0.13 }
.knob, .weight { stroke: var(--ink); stroke-width: 2.5; outline: none; cursor: grab }
.knob { fill: white }
.weight { fill: #6b7390 }
.knob:hover, .knob.held { fill: #ffd94a }
.weight:hover, .weight.held { fill: #8d96b8 }
.held { cursor: grabbing }
:is(.knob, .weight):focus-visible { stroke: #2f6fde; stroke-width: 5 }
