ul { margin: -0.4rem -0.5rem 0.75rem; padding: 0; list-style: none }
.handoff { display: grid; gap: 0.1rem; padding: 0.35rem 0.5rem; border-radius: 0.5rem; overflow-wrap: anywhere }
.handoff:hover, .handoff:focus { background: var(--muted) }
.handoff > :first-child { color: var(--muted-foreground); font-size: 0.8rem }
