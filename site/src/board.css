.board { display: block; width: 100%; height: clamp(17rem, 100dvh - 25rem, 40rem); background: var(--water); user-select: none }
.dot { fill: var(--link); opacity: 0.35 }
.held { fill: var(--primary); fill-opacity: 0.2; stroke: var(--primary); stroke-width: 0.06 }

.target circle { fill: transparent; stroke-width: 0.05 }
.target.can-pivot { cursor: pointer }
.target.can-pivot:hover circle { stroke: var(--primary) }
.target.clashes circle { stroke: var(--destructive); stroke-width: 0.1; stroke-dasharray: 0.16 0.08 }

text { font-size: 0.28px; font-weight: 600; text-anchor: middle; dominant-baseline: central; text-rendering: geometricPrecision }
text.oily { fill: #3d2500 }
text.watery { fill: var(--foreground) }
