@import "stet/look";

/* The build works out the page's colors from this one. */
@palette { color: #0e6a8a; gray: warm }

:root {
  --radius: 0.625rem;
  --font-size: 0.9375rem;

  --water: light-dark(#eaf4f7, #12252d);
  --oily: #f2a71b;
  --oily-edge: light-dark(#8f5600, #ffd98a);
  --watery: light-dark(#ffffff, #1b3a48);
  --watery-edge: light-dark(#2f8fb8, #6cc3e6);
  --link: light-dark(#42555e, #a9bcc4);
  --pull: light-dark(#6d28d9, #c4a8ff);
  --contact: light-dark(#e0356b, #ff6b9a);
  --contact-text: light-dark(#b81d50, #ff8fb3);
}

/* A name or a title can be one long word, and mustn't push out or cut off the words beside it. */
h1, h3, p, small, dialog.confirm, .toast, td .name, .benchmarks, .records li { overflow-wrap: anywhere }
.list small, td .name { white-space: normal }

/* Beside a sidebar, a table only has room for its names if its other words wrap too. */
@media (60rem <= width < 70rem) {
  .with-sidebar :is(th, td):not(:first-child) { padding-inline-start: 0 }
  .with-sidebar .standings th:first-child { min-width: 11rem }
  .with-sidebar .standings th * { white-space: normal; line-height: 1.1; text-align: inherit }
  .shape-list :is(time, button.pick) { white-space: normal }
}

h1 .badge { letter-spacing: normal; vertical-align: middle }

/* Drawings of chains. Their lengths are in cells of the grid. */
.picture { display: block; width: 100%; height: 100% }
.links { fill: none; stroke: var(--link); stroke-width: 0.11; stroke-linejoin: round }
line.contact { stroke: var(--contact); stroke-width: 0.3; opacity: 0.85 }
.bead { stroke-width: 0.06 }
.bead.oily { fill: var(--oily); stroke: var(--oily-edge) }
.bead.watery { fill: var(--watery); stroke: var(--watery-edge) }
.marked circle { fill: none; stroke: var(--primary-text); stroke-width: 0.12 }
.marked text { fill: var(--foreground); font-size: 0.32px; font-weight: 600; text-anchor: middle; text-rendering: geometricPrecision }
.marked.oily text { fill: #3d2500 }

.legend { display: flex; justify-content: center; gap: 1rem; margin: 0; color: var(--muted-foreground); font-size: 0.85rem }
.legend span { display: inline-flex; align-items: center; gap: 0.35rem }
.swatch { width: 0.9rem; height: 0.9rem; border: 1.5px solid; border-radius: 50% }
.swatch.oily { border-color: var(--oily-edge); background: var(--oily) }
.swatch.watery { border-color: var(--watery-edge); background: var(--watery) }
.swatch.contact { height: 0.45rem; border: 0; border-radius: 0; background: var(--contact) }

/* A chain in a row, with a button for each bead. */
.bead-strip { display: flex; flex-wrap: wrap; gap: 0.3rem }
.bead-button {
  display: grid;
  place-items: center;
  width: 1.85rem;
  height: 1.85rem;
  min-height: 0;
  padding: 0;
  border: 1.5px solid;
  border-radius: 50%;
  font-size: 0.75rem;
  font-weight: 600;
}
.bead-button.oily { border-color: var(--oily-edge); background: var(--oily); color: #3d2500 }
.bead-button.watery { border-color: var(--watery-edge); background: var(--watery) }
.bead-button[aria-pressed=true] { box-shadow: 0 0 0 2px var(--card), 0 0 0 4.5px var(--primary-text) }

.score { margin: 0; color: var(--muted-foreground) }
.score strong { color: var(--contact-text); font-size: 3rem; line-height: 1 }

.with-sidebar { display: grid; grid-template-columns: minmax(0, 1fr); gap: 1.25rem }
.with-sidebar > form { align-self: start }
.with-sidebar > .stack { align-content: start }
@media (width >= 60rem) { .with-sidebar { grid-template-columns: minmax(0, 1fr) 20rem } }

.back { display: inline-flex; align-items: center; gap: 0.3rem; justify-self: start; font-size: 0.875rem; text-decoration: none }
.refusal { max-width: 40rem; margin-inline: auto; padding: 3rem 1rem; text-align: center }
.short-form { max-width: 30rem }
.sign-in { width: 100%; max-width: 24rem; margin-inline: auto }
.sign-in button { width: 100% }
.signed-out { visibility: hidden }
.sign-in-again { width: 26rem; border: 0; background: none; box-shadow: none }
.sign-in-again[open] { display: grid; gap: 1rem }
.sign-in-again > .row { order: -1 }
.sign-in-again::backdrop { background: var(--background) }
fieldset[name=code] { display: contents }
