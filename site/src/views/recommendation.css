aside { --gap: 0.8rem }
.verdict { --gap: 0.3rem; outline: none }
.headline { display: flex; flex-wrap: wrap; align-items: baseline; justify-content: space-between; gap: 0 0.75rem }
.count { font-weight: 600 }
.spending { display: flex; flex-wrap: wrap; align-items: baseline; justify-content: space-between; gap: 0 0.75rem; font-size: 0.875rem }
.spending strong { font-size: 1.15rem }
.why, .outgrown, .follow, .budget { font-size: 0.875rem }
.budget { margin-top: -0.5rem }
.follow, .budget { align-self: start; justify-self: start }

.rooms-heading { padding-top: 0.7rem; border-top: 1px solid var(--border); font-size: 0.875rem }
.rooms { display: grid; gap: 2px }

.room {
  display: grid;
  grid-template-columns: 2.6rem minmax(0, 1fr) auto;
  align-items: center;
  gap: 0 0.6rem;
  padding: 0.35rem 0.6rem 0.35rem 0.35rem;
  border-radius: 10px;
  text-align: start;
}

.room:hover:enabled { background: var(--muted) }
.room[aria-pressed="true"]:enabled { background: var(--selected) }
.room[aria-pressed="true"] .size { background: var(--primary); color: var(--primary-foreground) }
.size { padding: 0.15rem 0; border-radius: 7px; background: var(--secondary); font-weight: 700; text-align: center }
.name { overflow-wrap: anywhere }
.star { color: var(--primary-text) }
.outcome { color: var(--muted-foreground); font-size: 0.82rem }
.room:has(:global(.cost)) .size { grid-row: span 2 }
.room :global(.cost) { grid-column: 2 / -1; font-size: 0.82rem }

.gist { position: fixed; inset: auto 0 0; z-index: 5; flex-wrap: wrap; gap: 0 0.75rem; min-height: 2.75rem; border-radius: 0; white-space: normal }

@media screen and (min-width: 60.01rem) {
  .gist { display: none }
  aside { position: sticky; top: 1rem; max-height: calc(100dvh - 2rem); overflow-y: auto }
}

/* A sheet is as narrow as a phone, and the bar would cover the rows at the foot of it. */
@media print {
  .gist { display: none }
}
