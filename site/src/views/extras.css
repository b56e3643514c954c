.extras { --gap: 0.5rem; outline: none }
.extra { display: grid; grid-template-columns: 3.25rem minmax(0, 1fr) auto; align-items: center; gap: 0.6rem 0.9rem; padding: 0.7rem 0.9rem }
.extra:hover { border-color: var(--input) }

.added { padding: 0.45rem 0; border-radius: 10px; background: var(--warning-soft); color: var(--warning); font-size: 1.15rem; font-weight: 700; text-align: center }
.fits .added { background: var(--success-soft); color: var(--success) }
.effect { color: var(--muted-foreground); font-size: 0.875rem }
.chain, .seat-changes { grid-column: 2 / -1 }

.seat-changes { padding: 0; border: none; font-size: 0.82rem }
.tally { font-weight: 600 }
summary.tally { padding-block: 0.25rem }
.joining .tally { color: var(--warning) }
.leaving .tally { color: var(--destructive) }
.names { display: flex; flex-wrap: wrap; gap: 0.25rem; margin-top: 0.25rem }
.names li { padding: 0.1rem 0.45rem; border-radius: 6px; background: var(--muted) }

@media (max-width: 36rem) {
  .chain, .seat-changes { grid-column: 1 / -1 }
}
