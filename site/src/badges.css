.tally { display: grid; gap: .375rem; font-size: .9375em }
.notches { display: flex; gap: min(3px, .25%); print-color-adjust: exact }
.notches i { flex: 1; height: .5rem; border-radius: 2px; background: var(--border) }
.notches .agrees { background: light-dark(#2f8a4c, #4fb871) }
.notches .objects { background: var(--destructive) }
