// The field while a play is being drawn.
import ../rules/cast { Figure, Mate }
import ../rules/defense { Defender }
import ../rules/pitch { point }
import ../rules/play { Play }
import ../rules/runs
import ./figures { Ball, Biscuit, Opponent, Person }
import ./lanes { Lane }
import ./shapes { line_through, moved_to, turned_to }

// `tick` is the moment that's being rehearsed.
pub view Chalkboard(play: Play, selected: Figure, tick: Int) {
  live ball = play.lineup.start(:ana) + point(0.0, -figures.ball_offset)
  live name_tag = pitch.toward(play.lineup.dog, @ball, 0.8)
    + point(0.0, if @ball.y < play.lineup.dog.y { -1.7 } else { 1.7 })

  for defender in play.lineup.defenders { <Duty defender={defender} play={play}/> }
  for mate in Mate.all {
    <Run mate={mate} play={play} is_selected={selected == :mate(mate)}/>
  }
  if selected is :mate(passer) {
    for rank, option in play.options(passer, tick) key rank {
      <Lane option={option} rank={rank} tone={:planned}/>
    }
  }
  for defender in play.lineup.defenders {
    <Opponent defender={defender} is_ringed={selected == :rival(defender.name)}/>
  }
  for mate in Mate.all {
    <Person
      name={mate.label}
      shirt={:mate}
      at={play.lineup.start(mate)}
      is_ringed={selected == :mate(mate)}
    />
  }
  <Biscuit at={play.lineup.dog} heading={@ball - play.lineup.dog} is_ringed={selected == :dog}/>
  <text class="name-tag" transform={moved_to(@name_tag)}>"Biscuit"</text>
  <Ball at={@ball}/>
  <Ghosts play={play} tick={tick}/>
}

// Where the runs will have taken everyone who has moved.
view Ghosts(play: Play, tick: Int) {
  <g>
    for mate in Mate.all {
      at = play.position(mate, pitch.seconds_at(tick))
      if at != play.lineup.start(mate) {
        <Person name={mate.label} shirt={:rehearsing} at={at}/>
      }
    }
  </g>
}

// The space or the opponent that a defender marks.
view Duty(defender: Defender, play: Play) {
  match defender.job {
    :keep_goal => {}
    :mark(mate) => <path
      class="marking"
      d={line_through([defender.runner.at, play.lineup.start(mate)])}
    />
    :mind_space(middle) => <circle
      class="zone"
      cx={middle.x}
      cy={middle.y}
      r={defense.zone_radius}
    />
  }
}

// A run has a numbered dot wherever the player is on the move at a whole second.
view Run(mate: Mate, play: Play, is_selected: Bool) {
  live legs = play.plan.orders(mate).legs

  <g class="run" class.selected={is_selected} data-name={mate.label}>
    for i, stretch in runs.timetable(play.lineup.start(mate), @legs) key i {
      [.., before, end] = stretch.points else continue
      <path class="route {@legs[i].pace.name}" d={line_through(stretch.points)}/>
      <path
        class="arrow"
        d={shapes.arrowhead}
        transform="{moved_to(end)} {turned_to(end - before)}"
      />
      for second in stretch.whole_seconds() {
        <g class="second" transform={moved_to(play.position(mate, F64(second)))}>
          <g class="figure"><circle r="0.52"/><text>"{second}"</text></g>
        </g>
      }
    }
  </g>
}
