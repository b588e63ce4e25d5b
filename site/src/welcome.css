.welcome { max-width: 64rem; padding-top: clamp(1.5rem, 8vh, 5rem) }
.pitch { display: grid; margin-bottom: 2.5rem; gap: 2rem 3rem; align-items: end }
@media (width >= 50rem) { .pitch { grid-template-columns: minmax(0, 1fr) 22rem } }

h1 { font-size: clamp(2rem, 5vw, 3rem) }
hgroup p { font-size: 1.1rem }
.sample { padding: 1rem; border-radius: 1rem; background: var(--water) }
.sample strong { color: var(--contact-text) }
.stage { height: clamp(10rem, 30vh, 16rem) }
