p { margin: 0 }

.skipped { padding-inline-start: 0.75rem; border-inline-start: 3px solid var(--missing) }

ul { max-height: 6.5rem; margin: 0.25rem 0 0; padding: 0; overflow: auto; font-size: 0.875em; list-style: none }
