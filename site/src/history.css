.history { display: grid; margin: 0; padding: 0 0 0 .375rem; list-style: none }
li { position: relative; margin: 0; padding: 0 0 .875rem 1.25rem; border-inline-start: 2px solid var(--border) }
li:last-child { border-color: transparent }
li::before { content: ""; position: absolute; inset: .375rem auto auto -6px; width: 10px; height: 10px; border-radius: 50%; background: var(--primary) }
p { display: inline; margin-inline-end: .5rem }
small { white-space: nowrap; color: var(--muted-foreground) }

blockquote { display: flex; gap: .5rem; width: fit-content; max-width: 42rem; margin: .25rem 0 0; padding: .5rem .75rem; border: 0; border-radius: var(--radius); background: var(--muted); color: inherit }
blockquote :global(svg) { flex: none; margin-top: .2rem; color: var(--muted-foreground) }
