.repairs { display: grid; gap: 0.5rem; margin-bottom: 0.6rem }

.repair {
  display: flex;
  align-items: center;
  justify-content: space-between;
  gap: 0.75rem;
  padding: 0.75rem;
  border-radius: 0.6rem;
  background: color-mix(in oklab, var(--good) 10%, var(--background));
  overflow-wrap: anywhere;
}

.repair button { background: var(--good); color: var(--paper) }
p { margin: 0 }
