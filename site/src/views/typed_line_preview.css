.line-preview { border: 1px solid var(--border); border-radius: var(--radius); font-size: 0.875rem }

/* Reversing the box keeps it scrolled to the last line, which is usually the one being typed. */
.scroller { display: flex; flex-direction: column-reverse; max-height: 11rem; overflow-y: auto; border-radius: var(--radius) var(--radius) 0 0 }

li { display: grid; grid-template-columns: minmax(0, 1fr) auto; grid-auto-flow: dense; align-items: baseline; gap: 0.15rem 0.75rem; padding: 0.35rem 0.75rem }
li + li, .total { border-top: 1px solid var(--border) }
.size { color: var(--muted-foreground); text-align: end }
.people, small { grid-column: 1 / -1 }
.people { display: flex; flex-wrap: wrap; gap: 0.25rem }
.person { padding: 0 0.45rem; border-radius: 6px; background: var(--muted); font-size: 0.82rem }
.young { background: var(--success-soft) }
.unreadable { box-shadow: inset 3px 0 var(--destructive) }
.unreadable .size { color: var(--destructive); font-weight: 600 }

.total { display: flex; flex-wrap: wrap; justify-content: space-between; gap: 0 0.75rem; padding: 0.45rem 0.75rem; font-weight: 600 }

@media (min-width: 36.01rem) {
  .scroller { max-height: 15rem }
  li:not(.unreadable) { grid-template-columns: minmax(0, 2fr) minmax(0, 3fr) 4.5rem }
  .people { grid-column: auto }
}
