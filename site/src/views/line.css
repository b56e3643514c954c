.line { --gap: 1rem }
.band { display: grid; grid-template-columns: 10rem minmax(0, 1fr); gap: 0.4rem 1rem }
.label { display: grid; align-content: start; font-size: 0.9rem; line-height: 1.3 }
.label small { color: var(--muted-foreground) }
.households { display: flex; flex-wrap: wrap; align-items: start; gap: 0.35rem }

.household {
  display: inline-flex;
  align-items: center;
  gap: 0.4rem;
  max-width: 100%;
  padding: 0.25rem 0.7rem;
  border: 1px solid var(--border);
  border-radius: 1rem;
  background: var(--card);
  font-size: 0.875rem;
  overflow-wrap: anywhere;
}

.household:hover { border-color: var(--primary) }
.obliged { display: flex; color: var(--primary-text) }

.rule { display: flex; align-items: center; gap: 0.75rem; color: var(--primary-text); font-size: 0.85rem; font-weight: 700 }
.rule::before, .rule::after { content: ""; flex: 1; border-top: 2px dashed }

@media (max-width: 36rem) {
  .band { grid-template-columns: minmax(0, 1fr) }
  .label { display: flex; align-items: baseline; gap: 0.5rem }
}
