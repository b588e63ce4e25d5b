.road, .off-road { display: grid; grid-template-columns: repeat(auto-fill, minmax(8.5rem, 1fr)); gap: 1rem 1.25rem; padding: 0; list-style: none }
.road li, .off-road li { position: relative; margin: 0 }
.road li:not(:last-child)::after { content: "›"; position: absolute; top: 2rem; inset-inline-end: -0.9rem; color: var(--primary-text); font-size: 1.5rem }

.road button, .off-road button { display: grid; grid-template-columns: minmax(0, 1fr); gap: 0.15rem; justify-items: start; width: 100%; padding: 0; text-align: start }
.road strong, .off-road strong { max-width: 100% }
.finder { display: block; overflow: hidden; text-overflow: ellipsis; white-space: nowrap }
.road small, .off-road small { color: var(--muted-foreground) }

.thumbnail { width: 100%; height: 6rem; margin-bottom: 0.25rem; padding: 0.3rem; border-radius: var(--radius); background: var(--water) }
[aria-pressed=true] .thumbnail { box-shadow: inset 0 0 0 3px var(--contact) }
