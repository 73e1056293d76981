.timeline {
  display: flex;
  flex-wrap: wrap;
  align-items: center;
  gap: 0.5rem 0.75rem;
  padding-top: 0.75rem;
  border-top: 1px solid var(--border);
}

p { flex: 1 1 20rem; margin: 0; color: var(--muted-foreground) }

.track { position: relative; width: 100% }
#growth { display: block; width: 100%; height: 76px; overflow: visible }
.ridden { fill: var(--square) }
.ahead { fill: var(--border) }
.handle { fill: var(--foreground); stroke: var(--foreground); stroke-width: 2 }

/* An unseen slider lies over the drawing, so that the mouse, a finger and the keys all move it. */
input { position: absolute; inset: 0 -8px; width: calc(100% + 16px); max-width: none; height: 100%; margin: 0; opacity: 0; cursor: ew-resize }
.track:has(:focus-visible) { outline: 2px solid var(--ring); outline-offset: 4px }
