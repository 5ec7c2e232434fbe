select { width: auto; max-width: 16rem }

.sheet { overflow-wrap: anywhere }
.sheet + .sheet { break-before: page }
.sheet p { max-width: none; margin: .25rem 0 .75rem }
.sheet h3 { margin: 1rem 0 .25rem }

/* Long text is set smaller, to keep a notice to one page. */
.asked.long { columns: 21em; font-size: .68em; line-height: 1.3 }
.reason.long { font-size: .8em; line-height: 1.3 }

.reply { margin-top: 1rem; border-top: 2px dashed; break-inside: avoid }
.choices { display: flex; gap: 3rem; font-weight: 600 }
.choices span::before { content: ""; display: inline-block; width: 1.25em; height: 1.25em; margin-inline-end: .5em; border: 1.5px solid; vertical-align: middle }
.signatures { display: grid; grid-template-columns: 1fr 1fr; gap: .5rem }
.sheet .blank { min-height: 16mm; margin: 0; padding: .125rem .375rem; border: 1px solid; font-size: .8125em }
.sheet .tall { min-height: 28mm; margin-bottom: .5rem }

@media screen {
  .sheet { max-width: 46rem; margin-bottom: 1.5rem; padding: 1.5rem; border: 1px solid var(--border); border-radius: var(--radius) }
}

@media print {
  .sheet { font-size: 11pt }
}
