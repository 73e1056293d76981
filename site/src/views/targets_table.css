.aim[aria-current="true"] { color: var(--missing); font-weight: 700; text-decoration: none }
.helped { color: var(--imagined); font-weight: 700 }

.progress { display: flex; flex-direction: row-reverse; align-items: center; gap: 0.5rem }
.progress span { min-width: 3ch; text-align: end }
svg { flex: 1; min-width: 0; height: 8px }
.missing { fill: var(--missing); opacity: 0.25 }
.imagined { fill: var(--imagined) }
.logged { fill: var(--long-day) }
