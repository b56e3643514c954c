.take-off { width: min(30rem, 100vw - 1.5rem); max-width: none }
.result { font-size: 1.15rem; font-weight: 600 }
.bringers { --gap: 0.4rem; padding: 0.75rem 1rem; border-radius: var(--radius); background: var(--warning-soft) }
ul, ol { margin: 0; padding-inline-start: 1.5rem }

/* The buttons stay in sight however many households are named. */
.take-off[open] { display: flex; flex-direction: column }
.details { min-height: 0; overflow-y: auto }
