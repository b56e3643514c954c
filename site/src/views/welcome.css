.whole-page:not(.dropping) { border: 0; padding: 0; background: none }

main {
  display: grid;
  grid-template-columns: 1fr 1fr;
  gap: 3.5rem;
  align-items: center;
  padding-top: clamp(1.5rem, 8vh, 5rem);
}

.pitch { --gap: 1.1rem }
h1 { font-size: clamp(2.4rem, 5vw, 3.6rem); line-height: 1; letter-spacing: -0.02em }
.lead { font-size: 1.15rem; line-height: 1.55; color: var(--muted-foreground) }
img { width: 100%; height: auto }

form { display: flex; flex-flow: row wrap; align-items: end; gap: 0.6rem }
form label { flex: 1 1 9rem }
form button { align-self: end }

ol {
  grid-column: 1 / -1;
  display: grid;
  grid-template-columns: repeat(auto-fit, minmax(14rem, 1fr));
  gap: 2rem;
  counter-reset: step;
}

li { border-top: 4px solid var(--yellow); padding-top: 1rem; counter-increment: step }
li:nth-child(2) { border-color: var(--green) }
li:nth-child(3) { border-color: var(--blue) }
li h2 { font-size: 1.3rem; margin-bottom: 0.4rem }
li h2::before { content: counter(step) ". " }
li p { color: var(--muted-foreground) }

@media (max-width: 50rem) {
  main { grid-template-columns: 1fr; gap: 2rem; padding-top: 1.5rem }
  img { order: -1; max-width: 20rem; justify-self: center }
  form label { flex-basis: 100% }
}
