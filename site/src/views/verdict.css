.verdict {
  --tone: var(--line);
  display: grid;
  grid-template-columns: auto 1fr;
  gap: 0.6rem 0.8rem;
  padding: 1rem;
  background: color-mix(in oklab, var(--tone) 8%, var(--background));
}

.is-sound { --tone: var(--good) }
.is-faulty { --tone: var(--fault) }
.is-undecided { --tone: var(--unsure) }

.seal {
  display: grid;
  place-items: center;
  width: 2.5rem;
  height: 2.5rem;
  border-radius: 50%;
  background: var(--tone);
  color: var(--paper);
  font-size: 1.25rem;
}

h2 { margin: 0; color: var(--tone); font-size: 1.25rem }
p { margin: 0 }
label { display: flex; grid-column: 2; align-items: center; gap: 0.5rem; font-weight: 400 }
select { width: auto }

@media (max-width: 760px) {
  .verdict { gap: 0.2rem 0.8rem; padding-block: 0.5rem }
  p, label { font-size: 0.875rem }
}
