.paper { fill: var(--background) }
.edge { fill: none; stroke: var(--muted-foreground); stroke-width: 2 }
.gaps { fill: var(--missing); opacity: 0.8 }
.goal { fill: none; stroke: var(--missing); stroke-width: 1.5; stroke-dasharray: 5 3 }
.title { fill: var(--muted-foreground); font-size: 12px; text-anchor: end }
.figure { fill: var(--foreground); font-size: 11px; text-anchor: middle }
.figure.long { fill: var(--background) }
