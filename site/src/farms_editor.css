.farms-editor { display: grid; gap: .5rem }
.farms-editor > button { justify-self: start }

.farm-fields {
  display: grid;
  flex: 1;
  grid-template-columns: minmax(0, 1fr) 5.5rem 5.5rem 2.25rem;
  gap: .5rem;
  align-items: center;
  overflow-wrap: anywhere;
}

.farm-fields input { width: 100%; min-width: 0 }
.farm-fields input[inputmode] { text-align: end; font-variant-numeric: tabular-nums }
.altered input { border-color: var(--primary); background: color-mix(in srgb, var(--primary) 12%, var(--background)); font-weight: 600 }
.headings { padding-inline-end: .875rem; align-items: end; color: var(--muted-foreground); font-size: .8125rem; line-height: 1.2 }
.headings span + span { text-align: end }

@media (width < 40rem) {
  .farm-fields { grid-template-columns: minmax(0, 1fr) 4rem 3.5rem 2rem; gap: .25rem }
}
