.outcome { display: grid; gap: .25rem }
blockquote { margin: 0; color: inherit }
