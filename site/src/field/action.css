.charge { fill: none; stroke: #8a4d16; stroke-width: 0.26; stroke-linecap: round; stroke-dasharray: 0 0.55 }
.puzzled circle { fill: #fff; stroke: #8a4d16; stroke-width: 0.1 }
.puzzled text { fill: #8a4d16; font-size: 1.25px }
