.adder { width: min(40rem, 100vw - 1.5rem); max-width: none }
.adder form { max-width: none }
h2, p { margin: 0 }

#outcome { padding-inline-start: 0.75rem; border-inline-start: 3px solid var(--square) }
