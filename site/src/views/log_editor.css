.editor { width: min(40rem, 100vw - 1.5rem); max-width: none }
.editor form { max-width: none }
h2, p { margin: 0 }

.forget { margin-inline-end: auto }
