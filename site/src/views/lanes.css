.lane { display: flex; flex: 1; gap: 0.25rem; min-width: 0 }
input { flex: 1; min-width: 0; background: var(--lane-head); color: var(--lane-text); font-weight: 600 }
.add { margin-top: 0.75rem }
