.controls { display: flex; align-items: center; gap: 0.25rem }
.controls input { flex: 1; min-width: 0; margin-inline: 0.5rem }
.place { margin-right: 0.5rem; font-variant-numeric: tabular-nums; white-space: nowrap }
.story { margin: 0; padding-inline: 0.5rem; font-size: 1rem; font-weight: 600 }
.loss { color: var(--muted-foreground); font-weight: 400 }
.story .loss { margin-left: 0.5rem }
.moves .loss { display: block }

.moves { margin: 0.6rem 0 0; padding: 0; font-size: 0.82rem }
.moves li::marker { color: var(--muted-foreground) }
.ahead { color: var(--muted-foreground) }

.moves button {
  display: inline-flex;
  align-items: baseline;
  justify-content: space-between;
  gap: 0.5rem;
  width: 100%;
  min-height: 0;
  padding: 0.2rem 0.35rem;
  border-radius: 0.35rem;
  text-align: left;
  white-space: normal;
}

.moves [aria-current="true"] { background: color-mix(in oklab, var(--trail) 20%, transparent) }
