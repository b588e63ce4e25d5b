.tree-frame { height: clamp(22rem, 100dvh - 23rem, 36rem); border-radius: var(--radius); overflow: hidden }
.tree-frame :global(.zoomable-frame) { background: var(--water) }
.tree { width: 100%; height: 100% }
.caption { max-width: none; margin: 0.5rem 0 0; font-size: 0.85rem }

.branch { fill: none; stroke: var(--link); stroke-width: 1.5; stroke-linejoin: round }
.branch.leads-to-best { stroke: var(--primary-text); stroke-width: 5 }
.branch.skips { stroke-dasharray: 4 3 }

.node { cursor: pointer; outline: none }
.face { fill: var(--card); stroke: var(--border); stroke-width: 1.5 }
.node:hover .face, .node.leads-to-best .face { stroke: var(--primary-text) }
.node.is-best .face { fill: color-mix(in oklab, var(--oily) 18%, var(--card)) }
.node[aria-pressed=true] .face { stroke: var(--contact); stroke-width: 4 }
.node:focus-visible .face { stroke: var(--foreground); stroke-width: 4 }

text { fill: var(--foreground); font-size: 13px }
.shape-number, .more { fill: var(--muted-foreground) }
.contacts { fill: var(--contact-text); font-size: 17px; font-weight: 700; text-anchor: end }
.more { font-size: 10px; text-anchor: middle }

.byline { display: flex; justify-content: space-between; gap: 5px; color: var(--foreground); font-size: 13px; line-height: 19px; white-space: nowrap }
.finder { overflow: hidden; text-overflow: ellipsis }
.gain { flex: none; color: var(--muted-foreground) }
.gain.up { color: light-dark(#15803d, #5fd68b); font-weight: 700 }
