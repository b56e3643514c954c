.toolbar { --gap: 0.1rem; flex-wrap: nowrap }

@media print {
  .toolbar { display: none }
}
