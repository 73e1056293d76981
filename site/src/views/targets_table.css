h2 { margin: 0; font-size: 1.35rem }

.aim[aria-current="true"] { color: var(--missing); font-weight: 700; text-decoration: none }
.helped { color: var(--imagined); font-weight: 700 }

.progress { display: flex; align-items: center; gap: 0.5rem }
.progress span { min-width: 3ch; text-align: end }
svg { width: clamp(6rem, 14vw, 14rem); height: 8px }
.missing { fill: var(--missing); opacity: 0.25 }
.imagined { fill: var(--imagined) }
.logged { fill: var(--long-day) }
