#caption {
  position: absolute;
  inset: -2px 0 auto 34px;
  display: flex;
  gap: 0.75rem;
  margin: 0;
  color: var(--muted-foreground);
  font-size: 12px;
  pointer-events: none;
}

strong { color: var(--foreground) }

span::before {
  display: inline-block;
  width: 9px;
  height: 9px;
  margin-inline-end: 4px;
  content: "";
}

.long::before { background: var(--long-day) }
.short::before { background: var(--short-day) }
.missing::before { background: var(--missing) }
.imagined::before { background: var(--imagined) }
