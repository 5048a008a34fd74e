header {
  display: flex;
  align-items: center;
  gap: 0.5rem;
  padding: 0.45rem 0.75rem;
  border-bottom: 1px solid var(--border);
}

h1 { margin: 0 0.75rem 0 0; font-size: 1rem; white-space: nowrap }
.maps { flex-shrink: 1; min-width: 0; max-width: 20rem }
.maps span { overflow: hidden; text-overflow: ellipsis; white-space: nowrap }
