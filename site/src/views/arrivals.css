.arrivals { display: flex; flex-wrap: wrap; gap: 0.45rem }

li {
  display: grid;
  grid-template-columns: auto auto;
  place-content: center space-between;
  align-items: center;
  gap: 0 0.6rem;
  padding: 0.4rem 0.7rem;
  border: 1px solid var(--border);
  border-radius: 10px;
  background: var(--background);
  font-size: 0.9rem;
}

li.brought { border: 1px dashed var(--input); background: none }
strong { font-weight: 600 }
small { grid-column: 1 / -1; color: var(--muted-foreground); font-size: 0.75rem }

.dots { display: inline-flex; flex-wrap: wrap; gap: 2px; vertical-align: middle }
li .dots { justify-self: end }
.ring, .core { display: grid; border-radius: 50%; background: var(--color); print-color-adjust: exact }
.ring { width: 12px; height: 12px; padding: 3px }

@media (max-width: 36rem) {
  .arrivals { gap: 0.3rem }
  li { flex-grow: 1; gap: 0 0.3rem; padding: 0.3rem 0.45rem; font-size: 0.8rem }
  small { font-size: 0.68rem }
}
