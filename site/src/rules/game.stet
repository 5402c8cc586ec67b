// One instant of the move, and how it leads to the next.
import ./ball { Motion }
import ./cast { Mate, Rival }
import ./defense { Defender }
import ./dog { Dog }
import ./passing { Decision, Option }
import ./pitch { Tick, distance }
import ./play { Play }
import ./runner { Runner }
import ./sight { Sight, Team }
import ./terms { is_in_reach }

pub type Holder = mate(Mate) | rival(Rival) | dog

// This is the only record of who has the ball, so there's no way to write down two holders.
pub type Possession = held(Holder) | in_flight(Option) | in_net

// A holder's look down their list of passes.
pub data Look { passer: Mate, decision: Decision }

// `since` is the tick when the possession last changed.
pub data Game {
  tick: Tick,
  team: Team,
  defenders: List<Defender>,
  dog: Dog,
  ball: Motion,
  possession: Possession,
  since: Tick,
  look: Look?,
}

pub fn Game.new(play: Play) -> Game {
  claim result.tick == 0 and result.since == 0

  ball = Motion { at: play.lineup.start(:ana) }
  lined_up = Game {
    tick: 0,
    team: play.team_at(0),
    defenders: play.lineup.defenders,
    dog: Dog(play.lineup.dog, ball.at),
    ball,
    possession: :held(:mate(:ana)),
    since: 0,
    look: none,
  }

  lined_up.after_look(play)
}

pub fn Game.is_held_by(self, holder: Holder) -> Bool { @possession is :held(who) and who == holder }

pub fn Game.is_kick(self) -> Bool { @possession is :in_flight(_) and @since == @tick }

pub fn Game.is_over(self) -> Bool {
  // The move goes on for as long as the team has the ball, or has kicked it, and ten seconds aren't
  // up.
  claim result != (@possession is :held(:mate(_)) | :in_flight(_) and @tick < 200)

  @tick >= pitch.last_tick or @possession is :in_net | :held(:dog) | :held(:rival(_))
}

// The game one tick later.
pub fn Game.next(self, play: Play) -> Game {
  require @tick < pitch.last_tick

  claim result.tick == @tick + 1 and (result.since == @since or result.since == result.tick)

  var game = Game {
    ..self,
    tick: @tick + 1,
    team: play.team_at(@tick + 1),
    defenders: defense.advance(@defenders, @sight()),
    dog: @dog.advance(@sight()),
    look: none,
  }

  game.move_ball()
  if game.next_possession() is some(possession) {
    game.possession = possession
    game.since = game.tick
  }

  game.after_look(play)
}

pub fn Game.sight(self) -> Sight {
  Sight {
    team: copy @team,
    ball: @ball,
    ticks_since_kick: if @possession is :in_flight(_) { @tick - @since } else { none },
  }
}

fn Game.move_ball(edit self) {
  @ball = match @possession {
    :held(:mate(mate)) => Motion { at: @team[Int(mate)].at }
    else => @ball.next()
  }
}

// Returns none if the possession stays as it is. An opponent who can touch the ball gets it, even
// as it reaches a teammate or the goal line.
fn Game.next_possession(self) -> Possession? {
  if @challenger() is some(holder) { return :held(holder) }

  :in_flight(option) = @possession else return none
  if @tick - @since < option.kick.ticks { return none }
  if option.pass.receiver() is some(mate) { :held(:mate(mate)) } else { :in_net }
}

// Of the opponents who can touch the ball, the nearest. The dog wants it more, so he wins a tie.
fn Game.challenger(self) -> Holder? {
  claim match result {
    some(:dog) => is_in_reach(@ball, @dog.runner)
    some(:rival(name)) => any it in @defenders { it.name == name and is_in_reach(@ball, it.runner) }
    some(:mate(_)) => false
    none => not is_in_reach(@ball, @dog.runner)
      and every it in @defenders { not is_in_reach(@ball, it.runner) }
  }

  var opponents: List<(Holder, Runner)> = [(:dog, @dog.runner)]
  for done, defender in @defenders {
    invariant identical(
      opponents,
      [(Holder.dog, @dog.runner)]
        + @defenders[..done].map(it => (Holder.rival(it.name), it.runner)),
    )

    opponents.push((:rival(defender.name), defender.runner))
  }

  opponents.retain(((_, runner)) => runner.can_touch(@ball))
  (holder, _) = try opponents.min_by(((_, runner)) => distance(runner.at, @ball.at))
  holder
}

// The teammate who has the ball, once they've kept it for as long as the plan says.
pub fn Game.ready_passer(self, play: Play) -> Mate? {
  :held(:mate(mate)) = @possession else return none
  hold_ticks = play.plan.orders(mate).hold * pitch.ticks_per_second / 10
  if @tick - @since >= hold_ticks { mate } else { none }
}

// Has the holder look down their list, and kick the ball if a pass is open.
pub fn Game.after_look(self, play: Play) -> Game {
  passer = @ready_passer(play) else return self
  decision = passing.decide(play.options(passer, @tick), @defenders)
  looked = Game { ..self, look: Look { passer, decision } }
  option = decision.chosen() else return looked
  Game { ..looked, ball: option.kick.motion, possession: :in_flight(option), since: @tick }
}

// The frames are how this play goes, from its start up to some tick.
pub spec fn follows(frames: [Game], play: Play) -> Bool {
  frames.size >= 1
    and Game(play) returns _
    and identical(frames[0], Game(play))
    and every i in 0..frames.size - 1 {
      not frames[i].is_over()
        and frames[i].next(play) returns _
        and identical(frames[i + 1], frames[i].next(play))
    }
}

// Every tick of the move, from the first to the one that ends it.
pub fn play_out(play: Play) -> List<Game> {
  claim result.first()?.dog.mood is some(:sitting(_))
  claim follows(result, play) and result[result.size - 1].is_over()
  claim every tick, frame in result { frame.tick == tick and frame.since <= tick }
  claim every frame in result { identical(frame.team, play.team_at(frame.tick)) }

  var game = Game(play), frames: List<Game> = [game]
  while not game.is_over() {
    invariant follows(frames, play) and identical(game, frames[frames.size - 1])

    game = game.next(play)
    frames.push(game)
  }

  frames
}
