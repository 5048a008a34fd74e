.placed {
  position: absolute;
  left: calc((var(--x) - var(--w) / 2) * var(--unit));
  top: calc((var(--y) - var(--h) / 2) * var(--unit));
  width: calc(var(--w) * var(--unit));
  height: calc(var(--h) * var(--unit));
}

.placed:hover, .placed:has(.selected) { --knob: visible; z-index: 1 }
.placed:has(.step:where(:hover, :focus-visible)) { z-index: 2 }
.placed.held { --knob: hidden; z-index: 3; opacity: 0.85 }

.outline {
  border: 2px dashed var(--primary);
  border-radius: calc(12 * var(--unit));
  background: color-mix(in oklab, var(--primary) 8%, transparent);
  pointer-events: none;
}

.step {
  display: block;
  width: 100%;
  height: 100%;
  min-height: 0;
  padding: 0;
  background: none;
  color: var(--ink);
  scroll-margin: 4.5rem;
}

.step.is-task {
  position: relative;
  padding-inline: calc(5 * var(--unit));
  border: 1.5px solid var(--lane-edge);
  border-radius: calc(9 * var(--unit));
  background: var(--paper);
  box-shadow: 0 1px 3px #0002;
  font-size: calc(13 * var(--unit));
  font-weight: 500;
  line-height: 1.2;
  text-align: center;
}

.step span, .caption span {
  display: -webkit-box;
  overflow: hidden;
  overflow-wrap: anywhere;
  white-space: normal;
  -webkit-box-orient: vertical;
  -webkit-line-clamp: 2;
}

/* A name that's too long for its box hangs out below it, and lets clicks through to what it covers. */
.step.is-task:is(:hover, :focus-visible) span {
  position: absolute;
  inset: -1px -1px auto;
  display: grid;
  align-content: center;
  box-sizing: border-box;
  min-height: calc(100% + 2px);
  padding: calc(3 * var(--unit)) calc(5 * var(--unit));
  border: inherit;
  border-radius: inherit;
  background: var(--paper);
  pointer-events: none;
}

.step.active { --paper: light-dark(#fde9b8, #5c4410) }
.step.ready { filter: drop-shadow(0 0 2px var(--trail)) drop-shadow(0 0 7px var(--trail)) }
.step.selected { outline: 2.5px solid var(--primary); outline-offset: 2px }
.step.picked { outline: 2.5px dashed var(--primary); outline-offset: 2px }
.step.idle { border-style: dashed; color: var(--line); stroke-dasharray: 4 3 }
.placed:has(.fault-number) { --lane-edge: var(--fault) }
.placed:has(.fault-number) .step:not(.is-task) { color: var(--fault) }
.fault-numbers { position: absolute; right: -0.4rem; bottom: -0.4rem; display: flex; pointer-events: none }

.arrow { color: var(--line) }
.line { fill: none; stroke: currentColor; stroke-width: 1.5 }
.calls-off .line { stroke-dasharray: 6 3 }
.lit { color: var(--handoff) }
.used { color: var(--trail) }
:is(.lit, .used) .line { stroke-width: 2.5 }
.halo { fill: none; stroke: transparent; stroke-width: 12; outline: none; cursor: pointer }
.halo:is(:hover, :focus-visible), .selected .halo { stroke: color-mix(in oklab, var(--primary) 22%, transparent) }
.arrow.selected { color: var(--primary) }
.head { fill: currentColor }
.line, .head { pointer-events: none }

.caption {
  display: flex;
  align-items: center;
  color: var(--ink);
  font-size: calc(12 * var(--unit));
  font-weight: 600;
  line-height: 1.2;
  pointer-events: none;
}

/* A caption's size is only an estimate, so a wide word may spill out rather than break. */
.caption span { min-width: min-content; overflow-wrap: normal }
.to-left { justify-content: start; text-align: left }
.to-center { justify-content: center; text-align: center }
.to-right { justify-content: end; text-align: right }
.on-arrow { color: var(--muted-foreground); font-style: italic; font-weight: 400 }
