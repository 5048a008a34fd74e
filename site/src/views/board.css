#board { flex: 1; min-height: 0; overflow: auto; container-type: size; background: var(--muted) }

/* --unit is one unit of the drawing. The map fits its pane, unless that would be too small to read. */
.sheet {
  --unit: clamp(0.78px, min(100cqw / var(--width), max(1px, (100cqh - 2.25rem) / var(--height))), 1.4px);
  width: calc(var(--width) * var(--unit));
  margin-inline: auto;
  box-shadow: 0 0 0 1px var(--border);
  user-select: none;
}

.lane-heads { position: sticky; top: 0; z-index: 4; display: flex }

.lane-heads > button {
  display: block;
  flex-basis: 0;
  overflow: hidden;
  padding: 0;
  border-radius: 0;
  outline-offset: -2px;
  background: var(--lane-head);
  color: var(--lane-text);
  font-size: 0.85rem;
  font-weight: 650;
  line-height: 2.25rem;
  text-align: center;
  text-overflow: ellipsis;
  white-space: nowrap;
}

#map { position: relative; height: calc(var(--height) * var(--unit)); overflow: clip }
.lanes, #arrows { position: absolute; inset: 0; width: 100%; height: 100% }
.lanes { display: flex }
.lanes > div { background: var(--lane-wash); box-shadow: inset 1px 0 var(--lane-head) }
