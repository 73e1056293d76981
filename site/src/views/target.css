header { display: flex; align-items: center; justify-content: space-between; gap: 0.5rem }
h3 { margin: 0 0 0.25rem; font-size: 1em }
p { display: grid; margin: 0 }

.chooser { display: flex; align-items: center; gap: 0.5rem }
.chooser input { flex: 1; min-width: 0 }

#needed { font-size: 1.1rem }
#needed strong, .short { color: var(--missing) }
#needed .reached, .imagined { color: var(--imagined) }

ul {
  display: grid;
  grid-template-columns: repeat(4, auto);
  gap: 0.25rem 0.5rem;
  margin: 0;
  padding: 0;
  font-variant-numeric: tabular-nums;
}

li { display: grid; grid-column: 1 / -1; grid-template-columns: subgrid; align-items: center; margin: 0 }
