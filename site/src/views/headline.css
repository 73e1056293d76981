/* The width doesn't follow the text, or a replay would make the header wrap and unwrap. */
.headline { display: flex; flex: 1 1 28rem; align-items: center; gap: 1rem }

strong {
  display: grid;
  flex: none;
  place-items: center;
  width: 4.25rem;
  height: 4.25rem;
  background: var(--square);
  color: var(--on-square);
  font: 700 2.4rem / 1 var(--font-heading);
  font-variant-numeric: lining-nums;
}

.long { font-size: 1.9rem }

#could-be {
  flex: none;
  align-content: center;
  width: 4.25rem;
  height: 4.25rem;
  border: 2px dashed;
  color: var(--imagined);
  font-size: 0.75rem;
  text-align: center;
}

#could-be b { font: 700 1.9rem / 1 var(--font-heading); font-variant-numeric: lining-nums }

h2 { margin: 0; font-size: clamp(1.2rem, 2.4vw, 1.75rem) }
p { margin: 0 }
