header {
  display: flex;
  align-items: center;
  gap: 0.5rem;
  padding: 0.45rem 0.75rem;
  border-bottom: 1px solid var(--border);
}

h1 { margin: 0 0.75rem 0 0; font-size: 1rem; white-space: nowrap }
#title { flex: 1; min-width: 0; max-width: 22rem; font-weight: 600; text-overflow: ellipsis }
#title:not(:hover, :focus) { border-color: transparent; background: none; box-shadow: none }

@media (max-width: 480px) {
  header { gap: 0; padding: 0.3rem 0.4rem }
  img { display: none }
}
