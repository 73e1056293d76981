.timeline {
  display: flex;
  flex-wrap: wrap;
  align-items: center;
  gap: 0.5rem 0.75rem;
  padding-top: 0.75rem;
  border-top: 1px solid var(--border);
}

p { flex: 1 1 20rem; margin: 0; color: var(--muted-foreground) }

.track { position: relative; width: 100% }
#growth { display: block; width: 100%; height: 76px }
.ridden { fill: var(--square) }
