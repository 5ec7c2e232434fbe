.outcome { display: grid; gap: .25rem }
blockquote { margin: 0; padding: .5rem .75rem; border: 0; border-radius: var(--radius); background: var(--muted); color: inherit }
form > p, blockquote p { margin: 0 }
