.short-days { fill: var(--short-day); transition: fill 0.8s }
.long-days { fill: var(--long-day) }
.caps { fill: var(--imagined) }
