#chart { display: block; width: 100%; height: clamp(20rem, 100dvh - 22.5rem, 40rem) }
#short-days { fill: var(--long-day); transition: fill 0.8s }
.has-square #short-days { fill: var(--short-day) }
#long-days { fill: var(--long-day) }
#caps { fill: var(--imagined) }
stop { stop-color: var(--sheet) }
.fade { fill: url(#fade) }

@media (width < 40rem) {
  #chart { height: 21rem }
}
