.editor { width: min(38rem, 100vw - 1.5rem); max-width: none }
.other-buttons { margin-inline-end: auto }
.namesakes { --gap: 0.5rem; padding: 0.75rem 1rem; border-radius: var(--radius); background: var(--warning-soft) }

/* Only the fields scroll, so that the buttons and any refusal are always in sight. */
.editor[open], form { display: flex; flex-direction: column; min-height: 0 }
form { gap: 0 }
.fields { display: grid; grid-template-columns: minmax(0, 1fr); gap: 1.25rem; margin-inline: -0.75rem; padding: 0 0.75rem 1.25rem; overflow-y: auto }
footer { flex-wrap: wrap }
.alert { flex: 0 0 100%; max-height: 25dvh; overflow-y: auto }

/* A shadow shows that there's more below. The first layer scrolls, and covers it at the end. */
.fields {
  background:
    linear-gradient(var(--popover) 0 0) bottom / 100% 0.75rem no-repeat local,
    radial-gradient(farthest-side at bottom, var(--input), transparent) bottom / 100% 0.75rem no-repeat;
}
