.shape-panel { display: flex; flex-direction: column; gap: 0.75rem; scroll-margin-top: 4.5rem }
h2, p { margin: 0 }
.count { color: var(--contact-text) }
.stage { flex: 1 0 15rem; min-height: 0; position: relative; border-radius: var(--radius); background: var(--water) }
.stage > :global(svg) { position: absolute; inset: 0; padding: 0.75rem }
.origin { min-height: 3lh }
