.knob {
  position: absolute;
  top: calc(50% - 0.65rem);
  left: calc(100% - 0.2rem);
  display: grid;
  place-content: center;
  width: 1.3rem;
  height: 1.3rem;
  border-radius: 50%;
  background: var(--primary);
  color: var(--primary-foreground);
  font-size: 0.75rem;
  cursor: crosshair;
  touch-action: none;
  visibility: var(--knob, hidden);
}

.knob::before { position: absolute; inset: -0.5rem -0.5rem -0.5rem 0; content: "" }
.new-column { border-radius: 3px; background: var(--primary) }
.loose { stroke: var(--primary); stroke-width: 2.5; stroke-dasharray: 6 5; stroke-linecap: round }
