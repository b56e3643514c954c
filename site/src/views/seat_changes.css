.seat-changes { padding: 0; border: none; font-size: 0.82rem }
.tally { font-weight: 600 }
summary.tally { padding-block: 0.25rem }
.joining .tally { color: var(--warning) }
.gaining .tally { color: var(--success) }
.leaving .tally { color: var(--destructive) }
.names { display: flex; flex-wrap: wrap; gap: 0.25rem; margin-top: 0.25rem }
.names li { padding: 0.1rem 0.45rem; border-radius: 6px; background: var(--muted) }
