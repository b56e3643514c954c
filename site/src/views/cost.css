.cost { display: inline-flex; flex-wrap: wrap; align-items: baseline; gap: 0 0.4rem; font-weight: 600; font-variant-numeric: tabular-nums }
.money { display: flex; flex-wrap: wrap; align-items: baseline; gap: 0 0.5rem }
.change { color: var(--muted-foreground) }
