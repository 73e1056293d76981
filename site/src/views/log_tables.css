header { display: flex; align-items: center; justify-content: space-between; height: 1.75rem }

.rank { display: inline-block; min-width: 2rem; text-align: center }
.in-square { background: var(--square); color: var(--on-square) }

.ridden { display: flex; align-items: center; justify-content: end }
.bar { height: 8px; margin-inline-end: auto; background: var(--short-day) }
