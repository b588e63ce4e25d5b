.folding-table { position: relative; padding: 0; overflow: hidden }
.tally { position: absolute; top: 0.6rem; inset-inline-start: 0.6rem; background: var(--card); color: var(--contact-text); pointer-events: none }
.controls { display: grid; gap: 0.75rem; padding: 1rem }
.moves, .pulls, .history { --gap: 0.5rem }
.stuck:not([aria-pressed=true]) { opacity: 0.45 }
.move .badge, .pull .badge { justify-content: center; min-width: 3.9rem }
.pull { gap: 0.25rem; padding-inline: 0.5rem }
.way { display: inline-flex; align-items: center; gap: 0.25rem }
.hint { margin: 0; font-size: 0.875rem }
.hint:not(.danger) { color: var(--muted-foreground) }

@media (width < 40rem) {
  .moves { display: grid; grid-template-columns: repeat(3, 1fr); width: 100% }
  .pulls { display: grid; grid-template-columns: repeat(4, minmax(0, 1fr)); width: 100% }
  .move, .pull { flex-direction: column; gap: 0.2rem; height: auto; padding: 0.5rem 0 }
  .pull .badge { min-width: 3.2rem }
  .hint { min-height: 2lh }
}
