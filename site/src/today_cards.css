.today { display: grid; grid-template-columns: repeat(auto-fit, minmax(min(20rem, 100%), 1fr)); gap: .75rem; margin-block-end: 2rem }
.card { display: grid; gap: .25rem; align-content: start }
.my-turn { border-color: transparent; background: linear-gradient(120deg, #0b5a75, #0e7490); color: #fff }
h2 { display: flex; gap: .375rem; align-items: center; font-size: .875rem; font-weight: 500; opacity: .85 }
.lead { font-size: 1.5rem; font-weight: 650; line-height: 1.25 }
p { margin: 0 }
