.rows { --gap: 0.5rem }
.room-row { display: grid; grid-template-columns: minmax(0, 1fr) 5.5rem auto; gap: 0.4rem }
