.sky { fill: #bfe6f7 }
.sun { fill: #ffe27a }
.cloud { fill: white }
.hills { fill: #a5d6a0 }
.hedge { fill: #5fb071 }
.post { fill: #6f7890 }
.sign { fill: #2f6fde; stroke: white; stroke-width: 6 }
.sign-letter { fill: none; stroke: white; stroke-width: 10; stroke-linecap: round; stroke-linejoin: round }
.asphalt { fill: #667089 }
.curb { fill: #ece6da }
.curb-paint { stroke: #f2695c; stroke-width: 26; stroke-dasharray: 75 }
.bay { stroke: white; stroke-width: 8; stroke-linecap: round; opacity: 0.45 }
.lane { stroke: #ffd866; stroke-width: 7; stroke-dasharray: 70 55; opacity: 0.55 }
.drain { fill: #59627a; stroke: #4b536a; stroke-width: 5; stroke-linecap: round }
