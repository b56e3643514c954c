.toolbar { --gap: 0.1rem; flex-wrap: nowrap }
.sample { font-size: 0.82rem }

@media print {
  .toolbar { display: none }
}
