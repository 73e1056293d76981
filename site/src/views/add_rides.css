.adder { width: min(40rem, 100vw - 1.5rem); max-width: none }

/* Only the fields scroll, so the outcome and the buttons stay in view and never cover a checkbox. */
.adder[open], .adder form { display: flex; flex-direction: column }
.adder form { max-width: none; min-height: 0 }

/* The footer's line moves up to where the fields are cut off. The padding fits a focus ring. */
.fields {
  margin: -0.25rem;
  padding: 0.25rem 0.25rem 1rem;
  overflow-y: auto;
  border-bottom: 1px solid var(--border);
}

.fields > * { flex: none }
.adder footer { padding-top: 0; border-top: 0 }

h2, p { margin: 0 }

#outcome { padding-inline-start: 0.75rem; border-inline-start: 3px solid var(--square) }
