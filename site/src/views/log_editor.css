.editor { width: min(40rem, 100vw - 1.5rem); max-width: none }
.editor form { max-width: none }
h2, p { margin: 0 }

textarea {
  field-sizing: fixed;
  width: 100%;
  height: 10rem;
  font-family: ui-monospace, "Liberation Mono", monospace;
}

.options { --column-width: 12rem }
.forget { margin-inline-end: auto }
