#guest-list { outline: none }

/* Paper can't scroll, so a long name wraps. A row stays on one sheet if it can. */
@media print {
  #guest-list :global(td.wrap) { min-width: 7rem; overflow-wrap: anywhere }
  #guest-list :global(tr) { break-inside: avoid }
}
