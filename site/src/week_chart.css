.week-chart {
  --day-width: 2.75rem;
  --lane-width: 0rem;
  --lane-height: 2.125rem;
  --night: light-dark(#2438a82e, #7d8fe840);
  --travel: repeating-linear-gradient(135deg, #3b9cc4 0 2px, transparent 2px 4px);

  margin-inline: 0;
  break-inside: avoid;
  print-color-adjust: exact;
}

.compared { --lane-width: 2.25rem; --lane-height: 1.5rem }

.hours {
  display: grid;
  grid-template-columns: repeat(4, 1fr);
  margin-inline-start: calc(var(--day-width) + var(--lane-width));
  color: var(--muted-foreground);
  font-size: .75rem;
}

.hours span { display: flex; gap: .25rem; align-items: center; padding: 0 0 .25rem .25rem; border-inline-start: 1px solid var(--border) }

.day { display: grid; grid-template-columns: var(--day-width) var(--lane-width) 1fr; row-gap: 1px; align-items: center; margin-block-end: .625rem }
.day b { grid-column: 1; font-size: .8125rem; font-weight: 600 }
.day small { grid-column: 2; color: var(--muted-foreground); font-size: .6875rem }

.night-band { grid-column: 3; margin-inline-start: 50%; border-radius: 4px 4px 0 0; background: var(--night) }
.next-day { display: block; margin-inline-start: 50%; padding-inline-start: .25rem; border-inline-start: 2px solid; font-size: .6875rem; font-weight: 600; line-height: .875rem }

.track { position: relative; height: var(--lane-height); overflow: hidden; border-radius: 4px; background: var(--travel) }

.bar { position: absolute; inset-block: 0; display: flex; align-items: center; container-type: inline-size; box-shadow: inset -1px 0 var(--background); color: var(--foreground) }
.bar span { overflow: hidden; padding-inline: .375rem; font-size: .75rem; text-overflow: ellipsis; white-space: nowrap }
@container (width < 2.75rem) { .bar span { display: none } }

/* Wheat, paddy, cotton and cane tell neighbors apart. */
.crop-0 { background: light-dark(#f3e2ae, #5c4d20) }
.crop-1 { background: light-dark(#cde5b6, #39522a) }
.crop-2 { background: light-dark(#f1dccb, #5a4335) }
.crop-3 { background: light-dark(#bfe0d2, #2a5146) }
.mine { background: light-dark(#0e6f8f, #1d84a8); color: #fff; font-weight: 600 }

.now { position: absolute; inset-block: 0; z-index: 2; width: 3px; background: var(--destructive) }

figcaption { display: flex; flex-wrap: wrap; gap: .25rem 1rem; justify-content: end; padding-top: .25rem; color: var(--muted-foreground); font-size: .75rem }
figcaption span { display: flex; gap: .375rem; align-items: center }
.swatch { width: .875rem; height: .875rem; border-radius: 3px }
.swatch.night { border: 1px solid var(--border); background: var(--night) }
.swatch.travel { background: var(--travel) }
.swatch.present { width: 3px; background: var(--destructive) }
