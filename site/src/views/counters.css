.counter, .awaited, .called-off { pointer-events: none }
.disc { fill: var(--counter); stroke: var(--paper); stroke-width: 2; filter: drop-shadow(0 1px 2px #0006) }
.at-fault { fill: var(--fault) }
text { fill: var(--paper); font-size: 12px; font-weight: 700; text-anchor: middle; dominant-baseline: central }
.awaited { fill: var(--paper); stroke: var(--fault); stroke-width: 2; stroke-dasharray: 3.6 2.7 }
.called-off { fill: var(--paper); stroke: var(--counter); stroke-width: 2; stroke-linecap: round }
.place { stroke-width: 1.2 }
