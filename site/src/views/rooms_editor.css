.rows { --gap: 0.75rem }
.room-row { display: grid; grid-template-columns: minmax(0, 1fr) 5.5rem auto; gap: 0.4rem; padding-bottom: 0.75rem; border-bottom: 1px solid var(--border) }
.room-row > input { font-weight: 600 }

.prices { grid-column: 1 / -1; display: grid; grid-template-columns: repeat(4, minmax(0, 1fr)); gap: 0.4rem }
.prices label { gap: 0.15rem; color: var(--muted-foreground); font-size: 0.78rem }
.prices input { font-size: 1rem }

@media (max-width: 36rem) {
  .prices { grid-template-columns: repeat(2, minmax(0, 1fr)) }
}
