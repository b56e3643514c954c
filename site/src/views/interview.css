.card { border: 1px solid var(--border) }
.question { --gap: 1rem; padding: clamp(1rem, 3vw, 1.75rem) }
.finished { display: flex; align-items: center; justify-content: space-between; gap: 1.5rem; padding: 1.75rem }
h2 { margin-top: -0.5rem; font-size: clamp(1.5rem, 3vw, 2.1rem); outline: none }

.choices { display: grid; grid-template-columns: repeat(auto-fit, minmax(min(16rem, 100%), 1fr)); gap: 0.6rem; margin-top: 0.4rem }

.choice {
  display: grid;
  justify-content: stretch;
  gap: 0.1rem;
  padding: 0.75rem 1rem;
  border: 1.5px solid color-mix(in srgb, var(--primary) 35%, var(--border));
  border-radius: var(--radius);
  box-shadow: 0 2px 0 color-mix(in srgb, var(--primary) 35%, var(--border));
  text-align: start;
}

.choice small { color: var(--muted-foreground) }
.choice .changes-room { color: var(--primary-text); font-weight: 600 }

/* On a touch screen, the highlight would stay on an answer to the next question. */
@media (hover: hover) {
  .choice:hover { border-color: var(--primary); background: var(--selected) }
}
