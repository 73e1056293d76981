p { margin: 0 0 0.375rem }

ul {
  max-height: min(16rem, 45dvh);
  margin: 0;
  padding: 0;
  overflow-y: auto;
  border: 1px solid var(--border);
  border-radius: var(--radius);
  list-style: none;
}

li { margin: 0 }

/* The whole row takes a tap. */
label { display: flex; align-items: center; gap: 0.75rem; width: 100%; padding: 0.375rem 0.75rem }
input { flex: none }
small { display: block; color: var(--muted-foreground) }
.probable { color: var(--foreground) }
