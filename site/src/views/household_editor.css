.members { --gap: 0.5rem }
.member { display: grid; grid-template-columns: minmax(0, 2fr) minmax(0, 3fr) auto; align-items: start; gap: 0.4rem }
.details { --column-width: 13rem; --gap: 0.75rem }
