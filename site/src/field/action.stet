// The field during a replay.
import ../rules/cast { Mate }
import ../rules/dog { Dog }
import ../rules/game { Game, Look }
import ../rules/pitch { Point, distance, point }
import ./figures { Ball, Biscuit, Opponent, Person }
import ./lanes { Interception, Lanes }
import ./shapes { line_through, moved_to }

pub view Action(game: Game, look: Look?) {
  if look is some(it) { <Lanes decision={it.decision}/> }
  for defender in game.defenders { <Opponent defender={defender}/> }
  for mate in Mate.all {
    <Person
      name={mate.label}
      shirt={:mate}
      at={game.team[Int(mate)].at}
      is_ringed={game.is_held_by(:mate(mate))}
    />
  }
  for rank, race in look?.decision.refusals else [] key rank { <Interception race={race}/> }
  <Thoughts dog={game.dog}/>
  <Biscuit
    at={game.dog.runner.at}
    heading={game.dog.heading}
    stride={stride(game.dog)}
    has_ball={game.is_held_by(:dog)}
  />
  if not game.is_held_by(:dog) {
    <Ball at={ball_position(game)} height={game.ball.height}/>
  }
}

// His legs follow the ground that he covers, so they stop when the replay does.
fn stride(dog: Dog) -> F64 {
  (dog.runner.at.dot(dog.heading.normalize_or_zero()) * 2.5).sin()
}

// Shows where the dog is bolting for, or that he has got there and found nothing.
view Thoughts(dog: Dog) {
  match dog.mood {
    :charging(spot) | :lured(spot) => <g class="charge">
      <path d={line_through([spot, dog.runner.at])}/>
      <circle cx={spot.x} cy={spot.y} r="0.7"/>
    </g>
    :sniffing(_) => <g class="puzzled" transform={moved_to(dog.runner.at + point(0.6, -2.1))}>
      <circle r="0.85"/>
      <text>"?"</text>
    </g>
    else => {}
  }
}

// The figures are larger than life, so the ball is drawn at a figure's edge and not over its
// middle.
fn ball_position(game: Game) -> Point {
  if game.possession == :in_net { return game.ball.at.mix(pitch.goal, 0.25) + point(0.0, -1.1) }

  people =
    game.team + game.defenders.filter(it => game.is_held_by(:rival(it.name))).map(it => it.runner)
  person = people.first_where(it => distance(it.at, game.ball.at) < figures.ball_offset)
    else return game.ball.at
  if game.is_kick() {
    return person.at + game.ball.velocity.normalize_or_zero() * figures.ball_offset
  }

  outward = game.ball.at - person.at
  side = if outward.length() < 0.05 { point(0.0, -1.0) } else { outward.normalize_or_zero() }
  person.at + side * figures.ball_offset
}
