.signpost {
  display: grid;
  place-content: center;
  width: 100%;
  height: 100%;
  min-height: 0;
  padding: 0;
  border: 2px solid var(--trail);
  border-radius: 50%;
  background: var(--paper);
  color: var(--trail);
  font-size: 0.75rem;
}

.signpost:hover { background: var(--trail); color: var(--paper) }
