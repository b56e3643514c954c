.bill { --gap: 0.5rem }
small { display: inline-block; color: var(--muted-foreground) }
.total { display: flex; justify-content: space-between; gap: 0.75rem; font-size: 1.1rem; font-weight: 600 }
.total :global(.cost) { flex-direction: row-reverse }
