.extras { --gap: 0.5rem; outline: none }
.extra { display: grid; grid-template-columns: 3.25rem minmax(0, 1fr) auto; align-items: center; gap: 0.6rem 0.9rem; padding: 0.7rem 0.9rem }
.extra:hover { border-color: var(--input) }

.added { padding: 0.45rem 0; border-radius: 10px; background: var(--warning-soft); color: var(--warning); font-size: 1.15rem; font-weight: 700; text-align: center }
.fits .added { background: var(--success-soft); color: var(--success) }
.effect { color: var(--muted-foreground); font-size: 0.875rem }
.extra :global(.money) { font-size: 0.875rem }
.raise { max-width: 12.5rem; height: auto; padding-block: 0.35rem; white-space: normal }
.chain, .extra :global(.seat-changes) { grid-column: 2 / -1 }

@media (max-width: 36rem) {
  .chain, .raise, .extra :global(.seat-changes) { grid-column: 1 / -1 }
  .raise { max-width: none }
}
