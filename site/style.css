@import "stet/look";

/* The build works out the page's colors from this one. `stet doc PAGE-PARTS.look` has the other settings, and the classes. */
@palette { color: #0e6f8f; gray: warm }

:root { --font-size: 15px }

.sign-in { width: 100%; max-width: 24rem; margin-inline: auto }
.signed-out { visibility: hidden }
.sign-in-again { width: 26rem; border: 0; background: none; box-shadow: none }
.sign-in-again[open] { display: grid; gap: 1rem }
.sign-in-again > .row { order: -1 }
.sign-in-again::backdrop { background: var(--background) }
fieldset[name=code] { display: contents }

.who { display: flex; gap: .375rem; align-items: center; color: inherit; text-decoration: none }
tr:has(.my-farm) { --row-background: color-mix(in srgb, var(--primary) 8%, var(--background)) }
.changes { display: grid; gap: .25rem; margin: 0; padding-inline-start: 1.25rem; font-weight: 500; list-style: disc }
.written { overflow-wrap: anywhere; white-space: pre-line }
.call-to-act { border-inline-start: 4px solid var(--primary) }
.verdict { font-size: 1.25rem; font-weight: 600 }
h1 .badge { vertical-align: middle }
.reading { max-width: 46rem }

@media print { .screen-only { display: none } }
