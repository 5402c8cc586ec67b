.transport { display: flex; flex-wrap: wrap; align-items: center; gap: 8px 12px }
.go { min-width: 10rem; min-height: 2.6rem; font-size: 1rem }
input[type="range"] { flex: 1 1 5rem; width: auto; min-width: 0 }
.clock { min-width: 3.4em; font-weight: 600; font-variant-numeric: tabular-nums; white-space: nowrap }
