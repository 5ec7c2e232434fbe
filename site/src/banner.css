.banner { display: grid; gap: .25rem; text-align: center }
svg { width: 100%; height: auto; margin-block-end: 1rem; border-radius: calc(var(--radius) * 2) }
h1, p { margin: 0 }
