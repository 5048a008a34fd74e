.dock {
  --row: 2rem;
  container-type: inline-size;
  display: grid;
  grid-template-columns: minmax(0, 1fr);
  align-content: center;
  gap: 0.3rem;
  min-height: 5.5rem;
  padding: 0.4rem 0.75rem;
  border-top: 1px solid var(--border);
}

.tools { display: flex; align-items: center; justify-content: space-between }
p { display: flex; align-items: center; height: var(--row); margin: 0; line-height: 1.15 }

@container (max-width: 30rem) {
  .word { display: none }
}
