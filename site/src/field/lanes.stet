// Passes, drawn on the field with their ranks.
import ../rules/passing { Decision, Option, Race }
import ../rules/pitch { toward }
import ./shapes { line_through, moved_to, pair, turned_to }

pub type Tone = planned | chosen | refused

// The passes that a holder has weighed.
pub view Lanes(decision: Decision) {
  for rank, option in decision.options key rank {
    if rank > decision.refusals.size { continue }
    <Lane
      option={option}
      rank={rank}
      tone={if rank == decision.refusals.size { :chosen } else { :refused }}
    />
  }
}

// A lob is bowed, to tell it from a pass to the same place.
pub view Lane(option: Option, rank: Int, tone: Tone) {
  live from = option.kick.motion.at
  live to = option.kick.target
  live bow = (@to - @from).perpendicular() * (if option.pass is :lob(_) { 0.24 } else { 0.0 })
  live control = @from.mix(@to, 0.5) + @bow
  live tip = if option.pass is :shot(_) { @to } else { toward(@to, @control, 1.5) }

  // Each rank's badge is farther along, so that two lanes side by side don't hide each other's.
  live along = 0.34 + 0.12 * F64(rank)
  live badge = @from.mix(@control, @along).mix(@control.mix(@to, @along), @along)

  <g class="lane {tone.name}">
    <path class="flight" d="M{pair(@from)} Q{pair(@control)} {pair(@tip)}"/>
    <path d={shapes.arrowhead} transform="{moved_to(@tip)} {turned_to(@to - @control)}"/>
    <g transform={moved_to(@badge)}>
      <g class="figure">
        <rect x="-0.6" y="-0.6" width="1.2" height="1.2" rx="0.3"/>
        <text>"{rank + 1}"</text>
      </g>
    </g>
  </g>
}

// A cross where a pass would be cut out, joined to the defender who'd do it.
pub view Interception(race: Race) {
  <g class="interception">
    <path class="lunge" d={line_through([toward(race.from, race.spot, 1.1), race.spot])}/>
    <g transform={moved_to(race.spot)}>
      <circle r="0.65"/>
      <path d="M-0.28,-0.28 0.28,0.28 M0.28,-0.28 -0.28,0.28"/>
    </g>
  </g>
}
