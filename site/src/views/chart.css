.chart { position: relative }
#chart { display: block; width: 100%; height: clamp(20rem, 100dvh - 22.5rem, 40rem) }
.unranked { --short-day: var(--long-day) }
.callout { fill: none; stroke: var(--muted-foreground) }
#then { fill: var(--muted-foreground); font: 700 2.25rem var(--font-heading); text-anchor: end }
.pointed { fill: var(--foreground); opacity: 0.6 }
stop { stop-color: var(--background) }
.fade { fill: url(#fade) }

@media (width < 40rem) {
  #chart { height: 21rem }
}
