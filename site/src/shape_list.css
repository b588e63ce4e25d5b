.shape-list { max-height: clamp(17rem, 100dvh - 28rem, 30rem); overflow: auto }
.pick { display: flex; align-items: center; gap: 0.75rem; white-space: nowrap }
.pick[aria-pressed=true] { font-weight: 700 }
.thumbnail { flex: none; width: 3.5rem; height: 2.5rem; border-radius: 0.3rem; background: var(--water) }
