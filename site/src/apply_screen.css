.apply { display: grid; grid-template-columns: minmax(0, 1fr); gap: 1.5rem; align-items: start; max-width: none; margin-block-start: 1.5rem }
.to-check { display: grid; gap: .25rem }
.to-check ul { margin: 0; padding-inline-start: 1.25rem; list-style: disc }
.own { --gap: .25rem; padding: .75rem; border-radius: var(--radius); background: var(--muted) }
.own :global(.own-effect) { display: grid }
.own :global(.own-effect > svg) { display: none }

@media (width >= 56rem) {
  .apply { grid-template-columns: minmax(0, 3fr) minmax(0, 2fr) }
  aside { position: sticky; top: 4.5rem }
}
