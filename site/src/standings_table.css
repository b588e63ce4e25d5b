.player { display: inline-flex; align-items: center; gap: 0.6rem }
.place { min-width: 1.25rem; color: var(--muted-foreground) }
.points { font-weight: 700 }
.footnote { font-size: 0.85rem }
