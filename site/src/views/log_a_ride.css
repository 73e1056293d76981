h2, p { margin: 0 }
input { width: 100%; min-width: 0 }

.fields { --column-width: 8rem }

/* There's room for advice, so that the buttons stay put as it comes and goes. */
#to-log { min-height: 2lh }
