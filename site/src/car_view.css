.car { cursor: grab }
.turning { transform: rotate(var(--heading)) }
.shadow { fill: #1d2033; opacity: 0.28 }
.tire { fill: #23202f }
.hubcap, .bumper { fill: #e6e9f2 }
.side { fill: #0e9c96 }
.top { fill: #2fd3c6 }
.glass { fill: #27486b }
.stripes { stroke: white; stroke-width: 12 }
.pillars { stroke: #0e9c96; stroke-width: 5 }
.headlights, .taillights { stroke: #ffe86b; stroke-width: 13; stroke-linecap: round }
.taillights { stroke: #ff4d5e }
