article {
  position: relative;
  margin-bottom: 0.6rem;
  padding: 0.75rem;
  border: 1px solid var(--border);
  border-radius: 0.6rem;
  overflow-wrap: anywhere;
}

.finding, .walk { padding-left: 2.6rem }
.finding .fault-number { position: absolute; top: 0.75rem; left: 0.75rem }
.idle { border-style: dashed }
h3 { margin: 0 0 0.2rem; font-size: 0.95rem }
p { margin: 0; color: var(--muted-foreground) }
.replay, .replay + small { display: inline-flex; margin: 0.6rem 0.6rem 0 0; vertical-align: middle }
