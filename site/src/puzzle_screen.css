hgroup { flex: 1 1 24rem }
.stats { display: flex; flex: none; gap: 2rem; margin: 0 }
.stats > div { padding: 0; border: 0 }
@media (width >= 40rem) { .manage { margin-inline-start: 1rem } }
