.charge { fill: none; stroke: #8a4d16; stroke-width: 0.26; stroke-linecap: round; stroke-dasharray: 0 0.55 }
.charge circle { stroke-width: 0.14; stroke-dasharray: none }
.puzzled circle { fill: #fff; stroke: #8a4d16; stroke-width: 0.1 }
.puzzled text { fill: #8a4d16; font-size: 1.25px }
