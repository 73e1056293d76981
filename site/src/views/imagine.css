header { display: flex; align-items: center; justify-content: space-between }
p { margin: 0 }

ul { max-height: 19rem; margin: 0; padding: 0; overflow-y: auto }
li { display: grid; grid-template-columns: 1fr auto; align-items: center; margin: 0 0 0.5rem }
small { display: block; color: var(--muted-foreground) }

.reach { grid-column: 1 / -1; width: 100%; height: 10px }
.all { fill: var(--border) }
.helped { fill: var(--imagined); opacity: 0.45 }
.helps .helped { opacity: 1 }
.reach path { stroke: var(--missing); stroke-width: 2; vector-effect: non-scaling-stroke }
