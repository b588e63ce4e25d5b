.puzzle-cards {
  display: grid;
  grid-template-columns: repeat(auto-fill, minmax(min(17rem, 100%), 1fr));
  gap: 1.25rem;
  padding: 0;
  list-style: none;
}

.card { position: relative; display: grid; align-content: start; gap: 0.25rem; margin: 0; padding: 0 0 1rem; overflow: hidden }
.card:hover, .card:focus-within { border-color: var(--primary) }
.card > :not(.cover) { margin: 0 1rem }

.cover { height: 13rem; margin-bottom: 0.75rem; padding: 2rem 1.25rem 1rem; background: var(--water) }
.cover :global(.badge) { position: absolute; top: 0.6rem; inset-inline-end: 0.6rem }

/* The title's link covers the whole card. */
h3 a { color: inherit; font-size: 1.2rem; text-decoration: none }
h3 a::after { content: ""; position: absolute; inset: 0 }
