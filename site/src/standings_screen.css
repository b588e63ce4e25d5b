.records li { flex-wrap: nowrap }
.thumbnail { flex: none; width: 3.5rem; height: 3.5rem; border-radius: 0.4rem; background: var(--water) }
