.circles { display: grid; grid-template-columns: repeat(auto-fill, minmax(14.5rem, 1fr)); gap: 0.6rem }

.circle {
  display: grid;
  place-content: start stretch;
  gap: 0.15rem;
  padding: 0.7rem 0.85rem;
  border: 1px solid color-mix(in srgb, var(--color) 45%, transparent);
  border-radius: var(--radius);
  background: color-mix(in srgb, var(--color) 12%, var(--card));
  text-align: start;
  overflow-wrap: anywhere;
}

.circle:hover { border-color: var(--color) }
.title { display: flex; flex-wrap: wrap; align-items: center; justify-content: space-between; gap: 0.25rem }
.badge { background: var(--card) }
.names { font-size: 0.875rem }
small { color: var(--muted-foreground) }
