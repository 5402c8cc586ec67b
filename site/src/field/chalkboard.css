.zone { fill: #7d1d1622; stroke: #7d1d1688; stroke-width: 0.09; stroke-dasharray: 0.45 0.35 }
.marking { stroke: #a3271b; stroke-width: 0.35 }

.run { fill: #fff; opacity: 0.7 }
.run.selected { opacity: 1 }
.route { fill: none; stroke: #fff; stroke-width: 0.24; stroke-linecap: round; stroke-linejoin: round }
.route.jog { stroke-dasharray: 0.45 0.55 }
.second text { fill: var(--team); font-size: 0.7px }

.name-tag { fill: #ffe9b0; stroke: #2d6330; stroke-width: 0.2; paint-order: stroke; font-size: 0.8px }
