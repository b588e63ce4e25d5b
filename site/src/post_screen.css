.letters { font-family: ui-monospace, monospace }
.stringing { display: grid; gap: 0.75rem; padding: 1rem; border-radius: var(--radius); background: var(--water) }
.stringing .bead-strip { min-height: 1.85rem }
.stringing .row { --gap: 0.5rem }
.stringing .row button:not(.ghost) { background: var(--card) }
