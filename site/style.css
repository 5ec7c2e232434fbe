@import "stet/look";

/* The build works out the page's colors from this one. `stet doc PAGE-PARTS.look` has the other settings, and the classes. */
@palette { color: #0e6f8f; gray: warm }

:root { --font-size: 15px }

.sign-in { width: 100%; max-width: 24rem; margin-inline: auto }
.signed-out { visibility: hidden }
.sign-in-again { width: 26rem; border: 0; background: none; box-shadow: none }
.sign-in-again[open] { display: grid; gap: 1rem }
.sign-in-again > .row { order: -1 }
.sign-in-again::backdrop { background: var(--background) }
fieldset[name=code] { display: contents }

.who { display: flex; gap: .375rem; align-items: center; color: inherit; text-decoration: none }
tr:has(.my-farm) { --row-background: color-mix(in srgb, var(--primary) 8%, var(--background)) }
.changes, .waits { display: grid; gap: .25rem; margin: 0; padding-inline-start: 1.25rem; font-weight: 500; list-style: disc }
.written { overflow-wrap: anywhere; white-space: pre-line }
.call-to-act { max-width: none; border-inline-start: 4px solid var(--primary) }
.verdict { font-size: 1.25rem; font-weight: 600 }
h1 .badge { vertical-align: middle }
.reading { max-width: 46rem }

nav .to-do { border-radius: 1rem; background: #c81e2b; color: #fff }

/* On a phone, each farm's figures sit side by side, so that a long canal isn't endless. */
@media screen and (width < 40rem) {
  .compact-cards tbody tr { display: grid; grid-template-columns: repeat(3, 1fr); gap: .375rem .5rem }
  .compact-cards tbody tr::before, .compact-cards tbody tr::after { display: none }
  .compact-cards tbody td { display: flex; flex-direction: column; gap: 0; align-items: start; margin: 0; padding: 0; font-size: .875rem }
  .compact-cards tbody td::before { position: static; float: none; flex: none; width: auto; margin: 0; font-size: .75rem }
  .compact-cards tbody td:first-child { flex-direction: row; gap: .375rem; grid-column: 1 / -1; font-size: 1rem }
  .compact-cards tbody td:is(:nth-child(2), :nth-child(3), :nth-child(7)) { order: 1 }
}

@media print {
  :root { --font-size: 11px }
  .screen-only, .who, .shell:has(.sheet) > header { display: none !important }
}
