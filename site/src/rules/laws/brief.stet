// The four rules of the brief, proved for every lineup and every plan. Each has one main claim, and
// those come first. The rest of the file has their definitions, steps and companions, rule by rule.
import ../cast { Figure, Mate }
import ../dog { Dog }
import ../game { Game, play_out }
import ../passing { is_a_true_reason }
import ../pitch { Point, Tick, seconds_at }
import ../plan { Plan }
import ../play { Lineup, Play }
import ../terms {
  appears_open, dog_gets_there, is_ball_lost, is_closed_down, is_time_up, moved_ball, next_holder,
}
import ./lost_ball { a_lost_ball_goes_to_the_nearest }

// 1. A player takes the first listed pass that no defender appears able to intercept. That holds at
// every tick of a move, so there's no other way for a ball to be kicked.
pub proof fn every_move_takes_the_first_open_pass(play: Play) {
  spec frames = play_out(play)

  claim holder_obeys(frames[0], play, :ana, 0)
  claim every i in 0..frames.size - 1 { tick_obeys(frames[i], frames[i + 1], play) } by {
    every_tick_takes_the_first_open_pass(frames[i], play)
  }
}

// 2. A player never anticipates the dog. Start him anywhere else, and the move is the same until he
// gets to the ball, which ends it.
pub proof fn no_move_anticipates_the_dog(play: Play, start: Point, now: Size) {
  spec here = play_out(play)
  spec elsewhere = play_out(with_dog_at(play, start))

  require now < here.size and now < elsewhere.size

  claim only_the_dog_differs(here[now], elsewhere[now])
    or dog_ends_it(here, now)
    or dog_ends_it(elsewhere, now)

  if now == 0 {
    the_first_frame_ignores_the_dog(play, start)
  } else {
    no_move_anticipates_the_dog(play, start, now - 1)
    no_tick_anticipates_the_dog(here[now - 1], elsewhere[now - 1], play, start)
    a_lost_ball_goes_to_the_nearest(here[now - 1], play)
    a_lost_ball_goes_to_the_nearest(elsewhere[now - 1], with_dog_at(play, start))
  }
}

// 3. The ball has one holder at most.
pub proof fn one_holder_at_most(game: Game, one: Figure, other: Figure) {
  claim if game.is_held_by(one) and game.is_held_by(other) { one == other }
}

// 4. Neither the defense nor the dog can read the plan ahead of time. Take any two plans for one
// lineup. If the teammates have been in the same places so far, and the ball has done the same,
// then so do the opponents, up to and including the tick when the plans first part.
pub proof fn opponents_never_read_ahead(play: Play, other_plan: Plan, now: Tick) {
  spec other_play = Play { ..play, plan: other_plan }
  spec one = play_out(play)
  spec other = play_out(other_play)

  require now < one.size and now < other.size
  require every tick in 0..now { places_match(play, other_play, tick) }
  require every tick in 0..now { balls_look_alike(one[tick], other[tick]) }

  claim opponents_match(one[now], other[now])

  if now > 0 {
    opponents_never_read_ahead(play, other_plan, now - 1)

    // The first frame's speeds come from the tick before it, when no run has begun.
    prove places_match(play, other_play, -1)
    a_run_shows_only_its_past(play, other_play, now - 1)
    opponents_cannot_read_the_plan(one[now - 1], play, other[now - 1], other_play)
  }
}

// ---- Behind rule 1, the first open pass ----

// The frame is right for a teammate who has had the ball from the tick `got_at`. Until their time
// is up or they're closed down, they keep it. From then on they play the first listed pass that
// appears open, if there is one.
spec fn holder_obeys(frame: Game, play: Play, holder: Mate, got_at: Int) -> Bool {
  is_kept = frame.possession == :held(:mate(holder)) and frame.since == got_at
  if not is_time_up(play.plan, holder, frame.tick - got_at) and frame.closed_down is none {
    return is_kept and frame.look is none
  }

  look = frame.look else return false
  (options, refusals) = (look.decision.options, look.decision.refusals)
  look.passer == holder
    and identical(options, play.options(holder, frame.tick))
    and refusals.size <= options.size
    and (every rank, race in refusals {
      is_a_true_reason(race, options[rank].kick, frame.defenders)
    })
    and match options.get(refusals.size) {
      none => is_kept
      some(option) => appears_open(option.kick, frame.defenders)
        and identical(frame.possession, :in_flight(option))
        and identical(frame.ball, option.kick.motion)
        and frame.since == frame.tick
    }
}

// The teammate who's due to have the ball obeys the rule. If none is, none gets it, looks or kicks.
spec fn tick_obeys(before: Game, after: Game, play: Play) -> Bool {
  if next_holder(before) is some((holder, got_at)) and not is_ball_lost(before, after) {
    holder_obeys(after, play, holder, got_at)
  } else {
    after.look is none
      and after.possession is not :held(:mate(_))
      and if after.possession is :in_flight(_) {
        identical(after.possession, before.possession) and after.since == before.since
      }
  }
}

pub proof fn every_tick_takes_the_first_open_pass(game: Game, play: Play) {
  require not game.is_over()

  claim tick_obeys(game, game.next(play), play)
}

pub proof fn the_first_frame_takes_the_first_open_pass(play: Play) {
  claim holder_obeys(Game(play), play, :ana, 0)
}

// These two are about a look in any game at all. The claims above leave out one that no tick leads
// to, such as a holder who's off their run, or who has a defender within reach of the ball.
pub proof fn takes_the_first_open_pass(game: Game, play: Play, passer: Mate, rank: Size) {
  spec options = play.options(passer, game.tick)

  require game.possession == :held(:mate(passer))
  require is_time_up(play.plan, passer, game.tick - game.since)
    or game.closed_down is not none
    or is_closed_down(game, play.plan, passer)
  require rank < options.size and appears_open(options[rank].kick, game.defenders)
  require every above in 0..rank { not appears_open(options[above].kick, game.defenders) }

  claim identical(game.after_look(play).possession, :in_flight(options[rank]))
  claim identical(game.after_look(play).ball, options[rank].kick.motion)
}

pub proof fn keeps_the_ball_if_no_pass_is_open(game: Game, play: Play, passer: Mate) {
  require game.is_held_by(:mate(passer))
  require every option in play.options(passer, game.tick) {
    not appears_open(option.kick, game.defenders)
  }

  claim game.after_look(play).is_held_by(:mate(passer))
}

// ---- Behind rule 2, never anticipating the dog ----

// A play says where the dog starts, so the runs and the aim could have depended on him.
spec fn with_dog_at(play: Play, start: Point) -> Play {
  Play { ..play, lineup: Lineup { ..play.lineup, dog: start } }
}

// That covers the runs, the defenders, the ball, who has it, and the look with its reasons.
spec fn only_the_dog_differs(one: Game, other: Game) -> Bool {
  identical(other, Game { ..one, dog: other.dog })
}

spec fn dog_ends_it(frames: [Game], tick: Int) -> Bool {
  0 < tick and tick == frames.size - 1 and dog_gets_there(frames[tick - 1], frames[tick])
}

pub proof fn no_tick_anticipates_the_dog(one: Game, other: Game, play: Play, start: Point) {
  require only_the_dog_differs(one, other) and not one.is_over()

  spec here = one.next(play)
  spec elsewhere = other.next(with_dog_at(play, start))

  claim only_the_dog_differs(here, elsewhere)
    or dog_gets_there(one, here)
    or dog_gets_there(other, elsewhere)
}

pub proof fn the_first_frame_ignores_the_dog(play: Play, start: Point) {
  claim only_the_dog_differs(Game(play), Game(with_dog_at(play, start)))
}

// Wherever the dog is and whatever he's doing, the holder does the same thing for the same reasons.
// Unlike the claim about a tick, this makes no exception for a dog who has got to the ball.
pub proof fn never_anticipates_the_dog(game: Game, play: Play, dog: Dog) {
  spec here = game.after_look(play)
  spec elsewhere = Game { ..game, dog }.after_look(play)

  claim identical(elsewhere, Game { ..here, dog })
}

// ---- Behind rule 4, not reading the plan ----

spec fn opponents_match(one: Game, other: Game) -> Bool {
  identical(one.defenders, other.defenders) and identical(one.dog, other.dog)
}

// The two plays' runs have each teammate in the same place at this tick.
spec fn places_match(one: Play, other: Play, tick: Int) -> Bool {
  require -1 <= tick <= 200

  every mate: Mate {
    identical(one.position(mate, seconds_at(tick)), other.position(mate, seconds_at(tick)))
  }
}

// This leaves out who a pass is meant for, where it's aimed, and all that the holder has weighed.
spec fn balls_look_alike(one: Game, other: Game) -> Bool {
  identical(one.ball, other.ball)
    and (one.possession is :in_flight(_)) == (other.possession is :in_flight(_))
    and if one.possession is :in_flight(_) { one.since == other.since }
}

// In two games that look the same, the opponents do the same thing next. The games may have any two
// plans, and a ball that's in flight may be meant for different players.
pub proof fn opponents_cannot_read_the_plan(
  one: Game,
  its_play: Play,
  other: Game,
  other_play: Play,
) {
  require identical(one.team, other.team) and balls_look_alike(one, other)
  require opponents_match(one, other) and one.tick == other.tick and not one.is_over()

  claim identical(one.next(its_play).defenders, other.next(other_play).defenders)
  claim identical(one.next(its_play).dog, other.next(other_play).dog)
}

pub proof fn opponents_line_up_without_the_plan(lineup: Lineup, plan: Plan, other_plan: Plan) {
  claim opponents_match(Game(Play { lineup, plan }), Game(Play { lineup, plan: other_plan }))
}

// What's seen of a runner, which includes their speed, gives away nothing of where they'll go next.
pub proof fn a_run_shows_only_its_past(one: Play, other: Play, tick: Tick) {
  require places_match(one, other, tick - 1) and places_match(one, other, tick)

  claim identical(one.team_at(tick), other.team_at(tick))
}

// Nor does the ball give anything away. Except as it's kicked, it lies at its holder's feet or
// carries on by itself.
pub proof fn only_a_kick_turns_the_ball(game: Game, play: Play) {
  require not game.is_over() and game.next(play) returns _

  spec next = game.next(play)

  claim if next.look?.decision.chosen() is none { identical(next.ball, moved_ball(game, next)) }
}

pub proof fn the_ball_starts_at_anas_feet(play: Play) {
  claim if Game(play).look?.decision.chosen() is none {
    identical(Game(play).ball, terms.at_rest(play.lineup.starts[0]))
  }
}
