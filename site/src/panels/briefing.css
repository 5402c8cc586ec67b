.briefing { border-color: light-dark(#ecd9a0, #4a4020); background: light-dark(#fff7d9, #2b2716) }
.controls { display: flex; align-items: center; gap: 6px }
.controls input { flex: 1; width: 0; font-weight: 600 }
.set-up { min-width: 6.5rem }
ul { margin: 0; padding: 0; list-style: none }
li { display: flex; align-items: center; gap: 6px; margin: 0; font-weight: 600 }

.stars, .star { display: inline-flex }
.stars { font-size: 0.8em }
.star :global(svg) { width: 1.1em; height: 1.1em; opacity: 0.45 }
.won :global(svg) { fill: #ffc233; stroke: #b8790a; opacity: 1 }
