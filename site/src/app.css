.page { max-width: 78rem; margin-inline: auto; padding: 0 clamp(0.75rem, 3vw, 2rem) 4rem }

header { display: flex; align-items: center; gap: 0.75rem; padding-block: 1.1rem }
.title { flex: 1 }
h1 { font-size: clamp(1.1rem, 3vw, 1.7rem); line-height: 1.1 }

main { display: grid; grid-template-columns: minmax(0, 1fr) 25rem; gap: 2rem; align-items: start }

.panel { --gap: 2rem; padding-top: 1.25rem }

@media (max-width: 60rem) {
  main { grid-template-columns: minmax(0, 1fr) }
}

@media (max-width: 30rem) {
  .section-tabs { justify-content: space-between; gap: 0.4rem }
  .section-tabs :global([role="tab"]) { font-size: 0.8rem }
}
