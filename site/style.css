@import "stet/look";

@palette { color: #2f4b7c; gray: warm; buttons: ink }

:root {
  --font-heading: "Iowan Old Style", "Palatino Linotype", Georgia, "Liberation Serif", serif;
  --paper: light-dark(#f6f1e7, #16161a);
  --background: light-dark(#fffdf8, #202027);

  /* Each of these means one thing, wherever it's used. */
  --square: light-dark(#ffcb2e, #f0bd28);
  --on-square: #3a2c00;
  --long-day: light-dark(#2f4b7c, #8fb0ea);
  --short-day: light-dark(#aab7cc, #4a5770);
  --imagined: light-dark(#0c8f78, #3ed6b5);
  --missing: light-dark(#d6341f, #ff7a66);
}

html, body { background: var(--paper) }
h2 { margin: 0; font-family: var(--font-heading); font-size: 1.35rem }

.sheet {
  padding: 1.25rem;
  border: 1px solid var(--border);
  border-radius: 14px;
  background: var(--background);
}

@media (width < 40rem) {
  .sheet { padding: 0.875rem }
}
