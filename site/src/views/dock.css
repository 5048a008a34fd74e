.dock {
  display: grid;
  grid-template-columns: minmax(0, 1fr);
  align-content: center;
  gap: 0.3rem;
  min-height: 5.5rem;
  padding: 0.4rem 0.75rem;
  border-top: 1px solid var(--border);
}

.invitation { display: flex; align-items: center; justify-content: space-between; gap: 1rem }
.invitation p { margin: 0 }
