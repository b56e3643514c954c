.groups { display: grid; grid-template-columns: repeat(auto-fill, minmax(min(22rem, 100%), 1fr)); gap: 0.75rem }
.new-tie { display: flex; flex-flow: row wrap; gap: 0.6rem; max-width: none }
.new-tie label { flex: 1 1 10rem; min-width: 0 }
.new-tie button { align-self: end }
.ties { outline: none }
