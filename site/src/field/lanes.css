.lane { color: var(--lane); fill: currentColor }
.lane text { fill: #fff; font-size: 0.8px }
.flight { fill: none; stroke: currentColor; stroke-width: 0.14; stroke-dasharray: 0.5 0.3 }
.chosen .flight { stroke-width: 0.26; stroke-dasharray: none }
.refused { color: #b3261a }

.interception { fill: #fff; stroke: #b3261a; stroke-width: 0.2; stroke-linecap: round }
.interception circle { stroke-width: 0.1 }
