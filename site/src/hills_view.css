.hills { display: block; width: 100% }
.land { fill: light-dark(#dcefd4, #2f4a3c) }
.skyline { fill: none; stroke: #7fb87a; stroke-width: 2; stroke-linejoin: round }
text { fill: var(--muted-foreground); font-size: 11px; text-anchor: middle }
