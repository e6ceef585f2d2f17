.bike-picture { flex: none; height: var(--picture-height, 6.5rem); max-width: 100%; stroke-linecap: round; stroke-linejoin: round }
.wheel, .grip { fill: none; stroke: var(--foreground); stroke-width: 3.5 }
.frame { fill: none; stroke: var(--primary); stroke-width: 3.5 }
.box { fill: var(--primary); stroke: var(--primary); stroke-width: 3 }
.child { fill: #f2a93b }
.crate { fill: #c9a173 }
text { fill: var(--primary-foreground); font-size: 13px; font-weight: 600; text-anchor: middle }
