// One instant of the move, and how it leads to the next.
import ./ball { Motion }
import ./cast { Figure, Mate, Rival }
import ./defense { Defender }
import ./dog { Dog }
import ./passing { Decision, Option }
import ./pitch { Point, Tick, distance, point }
import ./play { Play }
import ./sight { Sight, Team }
import ./terms { ball_winner, has_defender_near, is_nearest, moved_ball }

// This is the only record of who has the ball, so there's no way to write down two holders.
pub type Possession = held(Figure) | in_flight(Option) | in_net

// A holder's look down their list of passes.
pub data Look { passer: Mate, decision: Decision }

// A defender's coming close, which ended a hold before its time.
pub data ClosingDown { by: Rival, tick: Tick }

// A defender this near closes the holder down. It's 4.0 m.
const closing_nanometers = 4_000_000_000

// `since` is the tick when the possession last changed. `closed_down` is about the latest hold, and
// lasts until someone next gets the ball.
pub data Game {
  tick: Tick,
  team: Team,
  defenders: List<Defender>,
  dog: Dog,
  ball: Motion,
  possession: Possession,
  since: Tick,
  closed_down: ClosingDown?,
  look: Look?,
}

pub fn Game.new(play: Play) -> Game {
  claim result.tick == 0 and result.since == 0

  ball = Motion { at: play.lineup.start(:ana) }
  lined_up = Game {
    tick: 0,
    team: play.team_at(0),
    defenders: play.lineup.defenders,
    dog: Dog(play.lineup.dog, ball.at),
    ball,
    possession: :held(:mate(:ana)),
    since: 0,
    closed_down: none,
    look: none,
  }

  lined_up.after_look(play)
}

pub fn Game.is_held_by(self, holder: Figure) -> Bool { @possession is :held(who) and who == holder }

pub fn Game.is_kick(self) -> Bool { @possession is :in_flight(_) and @since == @tick }

pub fn Game.is_over(self) -> Bool {
  // The move goes on for as long as the team has the ball, or has kicked it, and ten seconds aren't
  // up.
  claim result != (@possession is :held(:mate(_)) | :in_flight(_) and @tick < 200)

  @tick >= pitch.last_tick or @possession is :in_net | :held(:dog) | :held(:rival(_))
}

// The game one tick later.
pub fn Game.next(self, play: Play) -> Game {
  require @tick < pitch.last_tick

  claim result.tick == @tick + 1 and (result.since == @since or result.since == result.tick)

  var game = Game {
    ..self,
    tick: @tick + 1,
    team: play.team_at(@tick + 1),
    defenders: defense.advance(@defenders, @sight()),
    dog: @dog.advance(@sight()),
    look: none,
  }

  game.move_ball()
  if game.next_possession(self) is some(possession) {
    game.possession = possession
    game.since = game.tick
    game.closed_down = none
  }

  game.after_look(play)
}

pub fn Game.sight(self) -> Sight {
  Sight {
    team: copy @team,
    ball: @ball,
    ticks_since_kick: if @possession is :in_flight(_) { @tick - @since } else { none },
  }
}

fn Game.move_ball(edit self) {
  @ball = match @possession {
    :held(:mate(mate)) => Motion { at: @team[Int(mate)].at }
    else => @ball.next()
  }
}

// Returns none if the possession stays as it is. An opponent who gets to the ball has it, even
// as it reaches a teammate or the goal line.
fn Game.next_possession(self, before: Game) -> Possession? {
  if @challenger(before) is some(holder) { return :held(holder) }

  :in_flight(option) = @possession else return none
  if @tick - @since < option.kick.ticks { return none }
  if option.pass.receiver() is some(mate) { :held(:mate(mate)) } else { :in_net }
}

// Of the opponents who get to the ball, the nearest. The dog wants it more, so he wins a tie.
fn Game.challenger(self, before: Game) -> Figure? {
  claim if identical(@ball, moved_ball(before, self)) { result == ball_winner(before, self) }

  dogs_gap = @dogs_gap(before)
  is_dog_there = @ball.is_playable() and dogs_gap <= @dog.runner.build.reach
  in_reach = @defenders.filter(it => it.runner.can_touch(@ball))
  nearest = in_reach.min_by(it => distance(it.runner.at, @ball.at))
    else return if is_dog_there { :dog } else { none }

  is_dog_as_near = dogs_gap <= distance(nearest.runner.at, @ball.at)
  if is_dog_there and is_dog_as_near { :dog } else { :rival(nearest.name) }
}

// How near the dog has come to the ball. A kick can cross his reach between two ticks, so while
// it's low, all of its way from the tick before counts.
fn Game.dogs_gap(self, before: Game) -> F64 {
  gap = distance(@dog.runner.at, @ball.at)
  is_low = before.ball.is_playable() and @ball.is_playable()
  if before.possession is not :in_flight(_) or not is_low { return gap }

  // They both move, so this is the ball's path as he sees it.
  (from, to) = (before.ball.at - before.dog.runner.at, @ball.at - @dog.runner.at)
  min(gap, pitch.distance_to_line(point(0.0, 0.0), from, to))
}

// Of the defenders who'd close down a holder at this place, the nearest, or on a tie the first by
// name. The dog isn't one of them, since a player never anticipates him.
fn closer_at(at: Point, defenders: [Defender]) -> Rival? {
  claim (result is not none) == has_defender_near(at, defenders)
  claim if result is some(name) { is_nearest(name, at, defenders) }

  defenders
    .filter(it => pitch.nanometers(it.runner.at, at) <= closing_nanometers)
    .min_by(it => (pitch.nanometers(it.runner.at, at), Int(it.name)))?.name
}

// Has the holder look down their list once their hold is over, and kick the ball if a pass is open.
pub fn Game.after_look(self, play: Play) -> Game {
  :held(:mate(passer)) = @possession else return self
  orders = play.plan.orders(passer)
  var closed_down = @closed_down
  if closed_down is none and @tick - @since < orders.hold * pitch.ticks_per_second / 10 {
    if not orders.sooner_if_closed_down { return self }
    by = closer_at(@team[Int(passer)].at, @defenders) else return self
    closed_down = ClosingDown { by, tick: @tick }
  }

  decision = passing.decide(play.options(passer, @tick), @defenders)
  looked = Game { ..self, closed_down, look: Look { passer, decision } }
  option = decision.chosen() else return looked
  Game { ..looked, ball: option.kick.motion, possession: :in_flight(option), since: @tick }
}

// The frames are how this play goes, from its start up to some tick.
pub spec fn follows(frames: [Game], play: Play) -> Bool {
  frames.size >= 1
    and Game(play) returns _
    and identical(frames[0], Game(play))
    and every i in 0..frames.size - 1 {
      not frames[i].is_over()
        and frames[i].next(play) returns _
        and identical(frames[i + 1], frames[i].next(play))
    }
}

// Every tick of the move, from the first to the one that ends it.
pub fn play_out(play: Play) -> List<Game> {
  claim result.first()?.dog.mood is some(:sitting(_))
  claim follows(result, play) and result[result.size - 1].is_over()
  claim every tick, frame in result { frame.tick == tick and frame.since <= tick }
  claim every frame in result { identical(frame.team, play.team_at(frame.tick)) }

  var game = Game(play), frames: List<Game> = [game]
  while not game.is_over() {
    invariant follows(frames, play) and identical(game, frames[frames.size - 1])

    game = game.next(play)
    frames.push(game)
  }

  frames
}
