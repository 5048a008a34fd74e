svg { display: block; width: var(--symbol-size, 100%); height: var(--symbol-size, 100%); overflow: visible }
.outline { fill: var(--paper); stroke: currentColor; stroke-width: var(--symbol-line, 1.8); stroke-linejoin: round }
.heavy { stroke-width: 4.5 }
.solid { fill: currentColor }
.mark { stroke: currentColor; stroke-width: 3.2; stroke-linecap: round; stroke-dasharray: none }
.call-off-mark { pointer-events: none }
.call-off-mark path { stroke: var(--paper); stroke-width: 1.6; stroke-linecap: round }
