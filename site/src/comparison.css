.turn-times { display: inline-grid }
small { color: var(--muted-foreground) }

.own-effect { display: flex; flex-wrap: wrap; gap: .5rem 1.25rem; align-items: center }
.own-effect > div { display: grid }
.own-effect .turn-times > span { font-weight: 600 }

@media (width < 40rem) {
  .own-effect { display: grid }
  .own-effect > :global(svg) { display: none }
}
