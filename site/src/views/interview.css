.card { border: 1px solid var(--border) }
.question { --gap: 1rem; padding: clamp(1rem, 3vw, 1.75rem) }
.finished { display: flex; align-items: center; justify-content: space-between; gap: 1.5rem; padding: 1.75rem }
h2 { margin-top: -0.5rem; font-size: clamp(1.5rem, 3vw, 2.1rem); outline: none }

.choices { display: grid; grid-template-columns: repeat(auto-fit, minmax(min(16rem, 100%), 1fr)); gap: 0.6rem; margin-top: 0.4rem }

.choice {
  display: grid;
  grid-template-columns: minmax(0, 1fr);
  border: 1.5px solid color-mix(in srgb, var(--primary) 35%, var(--border));
  border-radius: var(--radius);
  box-shadow: 0 2px 0 color-mix(in srgb, var(--primary) 35%, var(--border));
}

.choice button {
  display: grid;
  place-content: start stretch;
  gap: 0.1rem;
  padding: 0.75rem 1rem;
  border-radius: calc(var(--radius) - 1.5px);
  text-align: start;
}

/* The button doesn't grow when a list opens beside it, so it never lands where a fold was. */
.choice:has(.losses) { align-content: start }
.choice:has(.losses) button { padding-bottom: 0.4rem }
.losses { margin-inline: 1rem; padding-block: 0.15rem 0.45rem; border-top: 1px solid var(--border) }
.losses > :global(div) { display: flex; flex-wrap: wrap; align-items: baseline; gap: 0 0.5rem }

.choice small { color: var(--muted-foreground) }
.choice :global(.cost) { font-size: 0.875rem }
.choice .changes-room { color: var(--primary-text); font-weight: 600 }

/* On a touch screen, the highlight would stay on an answer to the next question. */
@media (hover: hover) {
  .choice:has(button:hover) { border-color: var(--primary); background: var(--selected) }
}
