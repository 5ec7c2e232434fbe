.open-cases { display: grid; grid-template-columns: repeat(auto-fill, minmax(min(26rem, 100%), 1fr)); gap: .75rem }
.open-cases:empty { display: none }
a.card { --gap: .625rem; align-content: start; color: inherit; text-decoration: none }
a.card:hover { border-color: var(--primary) }
a.card h2 { font-size: 1.0625rem; overflow-wrap: anywhere }
.row { justify-content: space-between }
