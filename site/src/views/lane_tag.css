.lane-tag {
  display: inline-block;
  flex: none;
  max-width: 8rem;
  overflow: hidden;
  padding: 0.05rem 0.45rem;
  border-radius: 1rem;
  background: var(--lane-head);
  color: var(--lane-text);
  font-size: 0.75rem;
  font-weight: 600;
  text-overflow: ellipsis;
  vertical-align: middle;
  white-space: nowrap;
}
