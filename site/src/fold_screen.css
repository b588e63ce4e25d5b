.benchmarks { margin: 0; overflow-wrap: anywhere }
.verdict { min-height: 3lh; margin: 0; overflow-wrap: anywhere }
.primary { width: 100% }
