p { margin: 0 }

textarea {
  field-sizing: fixed;
  width: 100%;
  height: 10rem;
  font-family: ui-monospace, "Liberation Mono", monospace;
}

.options { --column-width: 12rem }
