.editor { width: min(38rem, 100vw - 1.5rem); max-width: none }
.other-buttons { margin-inline-end: auto }
.namesakes { --gap: 0.5rem; padding: 0.75rem 1rem; border-radius: var(--radius); background: var(--warning-soft) }
