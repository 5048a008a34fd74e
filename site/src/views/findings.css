article {
  position: relative;
  margin-bottom: 0.6rem;
  padding: 0.75rem;
  border: 1px solid var(--border);
  border-radius: 0.6rem;
  overflow-wrap: anywhere;
}

.finding, .walk, .call-off { padding-left: 2.6rem }
.symbol { --symbol-size: 1.25rem; color: var(--line) }
.finding .fault-number, .symbol { position: absolute; top: 0.75rem; left: 0.75rem }
.call-off ul { margin: 0.3rem 0 0; padding-left: 1.1rem }
.call-off ul > li { margin: 0.15rem 0 }
.idle { border-style: dashed }
h3 { margin: 0 0 0.2rem; font-size: 0.95rem }
p { margin: 0; color: var(--muted-foreground) }
.replay, .replay + small { display: inline-flex; margin: 0.6rem 0.6rem 0 0; vertical-align: middle }
.row { --gap: 0 }
.end { margin-top: 0.6rem }
.accepted .symbol { font-size: 1.25rem; line-height: 1 }
.accepted .badge { margin-bottom: 0.3rem }
section { margin-top: 1.25rem }
h2 { margin: 0; font-size: 1.05rem }
section > p { margin-bottom: 0.6rem }
