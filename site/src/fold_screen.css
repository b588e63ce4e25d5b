.benchmarks { margin: 0 }
.verdict { min-height: 3lh; margin: 0 }
.recording { min-height: 1lh; margin: 0; font-size: 0.875rem }
.recording:not(.warning) { color: var(--muted-foreground) }
.primary { width: 100% }
