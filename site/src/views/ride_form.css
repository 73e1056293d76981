form {
  display: grid;
  grid-template-columns: minmax(0, 3fr) minmax(0, 5fr) auto;
  align-items: end;
  gap: 0 0.5rem;
}

input { width: 100%; min-width: 0 }
p { grid-column: 1 / -1; margin: 0.375rem 0 0; font-size: 0.9em }
button { align-self: end }
