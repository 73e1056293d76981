.page {
  display: grid;
  grid-template-columns: minmax(0, 1fr);
  gap: 1rem;
  max-width: 88rem;
  margin: 0 auto;
  padding: 1rem clamp(0.625rem, 2vw, 2rem) 3rem;
}

header {
  display: flex;
  flex-wrap: wrap;
  align-items: center;
  justify-content: space-between;
  gap: 0.75rem;
}

h1 { margin: 0; font-size: 1.9rem }
hgroup p { margin: 0 }

.stage { display: grid; grid-template-columns: minmax(0, 1fr); gap: 0.75rem }

main { display: grid; grid-template-columns: minmax(0, 1fr); align-items: start; gap: 1rem }
.tables {
  display: grid;
  grid-column: 1 / -1;
  grid-template-columns: repeat(auto-fit, minmax(min(28rem, 100%), 1fr));
  gap: 1rem;
}

aside { --gap: 1rem }

@media (width >= 62rem) {
  main { grid-template-columns: minmax(0, 1fr) 23.5rem }
}

footer { text-align: center }
