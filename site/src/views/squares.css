#square { fill: var(--square) }
#imagined-square { fill: color-mix(in srgb, var(--imagined) 55%, var(--background)) }
#gaps { fill: var(--missing); opacity: 0.8 }
#goal { fill: none; stroke: var(--missing); stroke-width: 1.5; stroke-dasharray: 5 3 }
text.goal { fill: var(--missing); font-size: 14px; font-weight: 700 }

#rings rect { fill: #f58a07; stroke: #fff6d6; stroke-opacity: 0.7 }
#rings text { fill: var(--on-square); fill-opacity: 1; font-size: 10.5px; text-anchor: end }
