.grass { fill: #4c9a48 }
.stripe { fill: #56a550 }
.chalk { fill: none; stroke: #fff; stroke-width: 0.13; opacity: 0.55 }
.netting { stroke: #fff; stroke-width: 0.045 }
.goal { stroke: #fff; stroke-width: 0.24; stroke-linecap: round; stroke-linejoin: round }

/* The petals are the dots of a dotted outline. */
.daisy {
  fill: #ffd94d;
  stroke: #fff;
  stroke-width: 0.19;
  stroke-linecap: round;
  stroke-dasharray: 0 0.21;
}
