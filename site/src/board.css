.board { display: block; width: 100%; height: clamp(17rem, 100dvh - 26rem, 40rem); background: var(--water); user-select: none }
.dot { fill: var(--link); opacity: 0.35 }
.held { fill: var(--primary); fill-opacity: 0.2; stroke: var(--primary-text); stroke-width: 0.06 }

.arm { fill: none; stroke: var(--primary-text); stroke-width: 0.84; stroke-linecap: round; stroke-linejoin: round; opacity: 0.2 }

.ghost-arm { fill: var(--primary-text); opacity: 0; transition: opacity 0.1s; pointer-events: none }
.ghost-arm polyline { fill: none; stroke: var(--primary-text); stroke-width: 0.08 }
.swing:hover .ghost-arm { opacity: 0.55 }
.handle { cursor: pointer }
.handle rect { fill: var(--primary) }
.handle text { fill: var(--primary-foreground); font-size: 0.25px }
.handle.gains rect { fill: #15803d }
.handle.gains text { fill: white }

.mark { cursor: pointer }
.mark circle { fill: transparent }
.mark polygon { fill: var(--card); stroke: var(--pull); stroke-width: 0.07; stroke-linejoin: round }
.mark text { fill: var(--pull); font-size: 0.25px }
.mark.gains polygon { fill: #15803d }
.mark.gains text { fill: white }
.carried line { stroke: var(--pull); stroke-width: 0.06; stroke-dasharray: 0.12 0.1 }
.preview, .carried { pointer-events: none }
.faded { opacity: 0.2 }

.target circle { fill: transparent; stroke-width: 0.05 }
.target { cursor: grab }
.target:hover circle { stroke: var(--primary-text) }
.target.clashes circle { stroke: var(--destructive); stroke-width: 0.1; stroke-dasharray: 0.16 0.08 }

/* At this size, a browser may take a text's box to be a whole cell or more. */
text { pointer-events: none; font-size: 0.28px; font-weight: 600; text-anchor: middle; text-rendering: geometricPrecision }
text.oily { fill: #3d2500 }
text.watery { fill: var(--foreground) }

@media (width < 40rem) { .board { height: clamp(15rem, 100dvh - 29rem, 24rem) } }
