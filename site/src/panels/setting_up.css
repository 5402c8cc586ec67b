.setup:focus { outline: none }
h3 { font: 700 0.95rem var(--font-sans) }
h3 small { margin-left: 4px; font-weight: 400 }

.choices { display: flex; flex-wrap: wrap; gap: 6px }
.choices [aria-pressed="true"] { background: var(--team); color: #fff }

.place { display: grid; grid-template-columns: 6fr 5fr auto; align-items: end; gap: 8px; margin: 0 }
.place span { font-size: 0.8rem }
.place button { align-self: end }
.place input { width: 100%; min-width: 0 }

.duties { display: flex; align-items: center; gap: 8px }
.duties > :first-child { flex: 1 }
