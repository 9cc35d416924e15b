.handle { fill: none; outline: none; pointer-events: none }
.handle:focus-visible { stroke: #ffe86b; stroke-width: 10 }
