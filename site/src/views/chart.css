#chart { display: block; width: 100%; height: clamp(20rem, 100dvh - 22.5rem, 40rem) }
#short-days { fill: var(--short-day) }
#long-days { fill: var(--long-day) }
#square { fill: var(--square) }

@media (width < 40rem) {
  #chart { height: 21rem }
}
