path { opacity: 0.8 }
.team { fill: var(--team-ground) }
.defense { fill: var(--defense-ground) }
.dog { fill: var(--dog-ground) }
.seam { fill: none; stroke: #4c9a48; stroke-width: 0.1; opacity: 0.25 }
