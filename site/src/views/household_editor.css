.members { --gap: 0.5rem }
.member { display: grid; grid-template-columns: minmax(0, 2fr) 6rem minmax(0, 3fr) auto; align-items: start; gap: 0.4rem }
.details { --column-width: 13rem; --gap: 0.75rem }

@media (max-width: 36rem) {
  .members { --gap: 1rem }
  .member { grid-template-columns: minmax(0, 1fr) 6rem auto }
  .picker { grid-area: 2 / 1 / auto / 3 }
}
