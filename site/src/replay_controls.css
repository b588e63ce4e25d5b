.replay { display: flex; align-items: center; gap: 0.5rem; min-height: 2lh }
.narration { flex: 1; margin: 0; font-size: 0.875rem }
.narration small { display: block; font-size: 0.78rem; color: var(--muted-foreground) }
.buttons { display: flex; flex: none }
