// The rules of the brief, proved for every game and every plan.
import ./cast { Figure, Mate }
import ./dog { Dog }
import ./game { ClosingDown, Game, play_out }
import ./passing { is_a_true_reason }
import ./pitch { Point, Tick, distance, seconds_at }
import ./plan { Plan }
import ./play { Lineup, Play }
import ./stars
import ./story
import ./terms {
  appears_open, ball_winner, dog_gets_there, is_ball_lost, is_closed_down, is_in_reach, is_nearest,
  is_time_up, moved_ball, next_holder,
}

pub proof fn takes_the_first_open_pass(game: Game, play: Play, passer: Mate, rank: Size) {
  spec options = play.options(passer, game.tick)

  require game.possession == :held(:mate(passer))
  require is_time_up(play.plan, passer, game.tick - game.since)
    or game.closed_down is not none
    or is_closed_down(game, play.plan, passer)
  require rank < options.size and appears_open(options[rank].kick, game.defenders)
  require every above in 0..rank { not appears_open(options[above].kick, game.defenders) }

  claim identical(game.after_look(play).possession, :in_flight(options[rank]))
  claim identical(game.after_look(play).ball, options[rank].kick.motion)
}

pub proof fn keeps_the_ball_if_no_pass_is_open(game: Game, play: Play, passer: Mate) {
  require game.is_held_by(:mate(passer))
  require every option in play.options(passer, game.tick) {
    not appears_open(option.kick, game.defenders)
  }

  claim game.after_look(play).is_held_by(:mate(passer))
}

// This is about a whole tick, so there's no other way for a ball to be kicked.
pub proof fn every_kick_appears_open(game: Game, play: Play) {
  require game.since <= game.tick and not game.is_over()

  spec next = game.next(play)

  claim if next.is_kick() {
    next.possession is :in_flight(option) and appears_open(option.kick, next.defenders)
  }
}

// The frame is right for a teammate who has had the ball from the tick `got_at`. Until their time
// is up or they're closed down, they keep it. From then on they play the first listed pass that
// appears open, if there is one.
spec fn holder_obeys(frame: Game, play: Play, holder: Mate, got_at: Int) -> Bool {
  is_kept = frame.possession == :held(:mate(holder)) and frame.since == got_at
  if not is_time_up(play.plan, holder, frame.tick - got_at) and frame.closed_down is none {
    return is_kept and frame.look is none
  }

  look = frame.look else return false
  (options, refusals) = (look.decision.options, look.decision.refusals)
  look.passer == holder
    and identical(options, play.options(holder, frame.tick))
    and refusals.size <= options.size
    and (every rank, race in refusals {
      is_a_true_reason(race, options[rank].kick, frame.defenders)
    })
    and match options.get(refusals.size) {
      none => is_kept
      some(option) => appears_open(option.kick, frame.defenders)
        and identical(frame.possession, :in_flight(option))
        and identical(frame.ball, option.kick.motion)
        and frame.since == frame.tick
    }
}

// The teammate who's due to have the ball obeys the rule. If none is, none gets it, looks or kicks.
spec fn tick_obeys(before: Game, after: Game, play: Play) -> Bool {
  if next_holder(before) is some((holder, got_at)) and not is_ball_lost(before, after) {
    holder_obeys(after, play, holder, got_at)
  } else {
    after.look is none
      and after.possession is not :held(:mate(_))
      and if after.possession is :in_flight(_) {
        identical(after.possession, before.possession) and after.since == before.since
      }
  }
}

pub proof fn every_tick_takes_the_first_open_pass(game: Game, play: Play) {
  require not game.is_over()

  claim tick_obeys(game, game.next(play), play)
}

pub proof fn the_first_frame_takes_the_first_open_pass(play: Play) {
  claim holder_obeys(Game(play), play, :ana, 0)
}

pub proof fn every_move_takes_the_first_open_pass(play: Play) {
  spec frames = play_out(play)

  claim holder_obeys(frames[0], play, :ana, 0)
  claim every i in 0..frames.size - 1 { tick_obeys(frames[i], frames[i + 1], play) } by {
    every_tick_takes_the_first_open_pass(frames[i], play)
  }
}

// The frame's record of a closing down is right, given the `earlier` one in this hold, if any. A
// new one is made just when the holder is closed down before their time is up, and names the
// nearest.
spec fn record_is_right(
  frame: Game,
  play: Play,
  holder: Mate,
  got_at: Int,
  earlier: ClosingDown?,
) -> Bool {
  is_holding = earlier is none and not is_time_up(play.plan, holder, frame.tick - got_at)
  if is_holding and is_closed_down(frame, play.plan, holder) {
    frame.closed_down is some(it)
      and it.tick == frame.tick
      and is_nearest(it.by, frame.team[Int(holder)].at, frame.defenders)
  } else {
    frame.closed_down == earlier
  }
}

pub proof fn every_tick_records_a_closing_down(game: Game, play: Play) {
  require not game.is_over() and game.next(play) returns _

  spec next = game.next(play)
  spec earlier = if game.possession is :held(_) { game.closed_down } else { none }

  claim if next_holder(game) is some((holder, got_at)) and not is_ball_lost(game, next) {
    record_is_right(next, play, holder, got_at, earlier)
  }
}

pub proof fn the_first_frame_records_a_closing_down(play: Play) {
  claim record_is_right(Game(play), play, :ana, 0, none)
}

// The teammate who has the ball at this tick of a move, and the tick when they got it.
spec fn holder_at(frames: [Game], now: Size) -> (Mate, Int)? {
  require now < frames.size

  if now == 0 { return (:ana, 0) }
  if is_ball_lost(frames[now - 1], frames[now]) { none } else { next_holder(frames[now - 1]) }
}

// This goes by where everyone has been, and not by the game's record. A holder looks just when
// their time is up, or they've been closed down at some tick since they last got the ball.
pub proof fn a_hold_ends_on_time_or_when_closed_down(play: Play, now: Size) {
  spec frames = play_out(play)

  require now < frames.size

  claim if holder_at(frames, now) is some((holder, got_at)) {
    (frames[now].look is not none)
      == (is_time_up(play.plan, holder, now - got_at)
        or any tick in got_at..=now { is_closed_down(frames[tick], play.plan, holder) })
  }

  every_move_takes_the_first_open_pass(play)
  if now == 0 {
    the_first_frame_records_a_closing_down(play)
  } else {
    a_hold_ends_on_time_or_when_closed_down(play, now - 1)
    every_tick_records_a_closing_down(frames[now - 1], play)
  }
}

// With no box ticked nobody is closed down, so `holder_obeys` leaves only the set time.
pub proof fn no_hold_ends_early_without_a_box(play: Play, now: Size) {
  spec frames = play_out(play)

  require now < frames.size
  require every mate: Mate { not terms.orders_for(mate, play.plan).sooner_if_closed_down }

  claim frames[now].closed_down is none

  if now > 0 { no_hold_ends_early_without_a_box(play, now - 1) }
}

// One harm would be a rash pass. Whether a hold ends on time or early, and whoever ended it, the
// holder plays the same pass, and refuses the same ones for the same reasons.
pub proof fn closing_down_changes_no_choice(game: Game, play: Play, got_at: Tick) {
  require game.possession is :held(:mate(_)) and game.look is none

  spec hurried = game.after_look(play)
  spec calm = Game { ..game, since: got_at, closed_down: none }.after_look(play)

  claim if hurried.look is not none and calm.look is not none {
    identical(hurried.look, calm.look) and identical(hurried.possession, calm.possession)
  }

  claim if hurried.possession is :in_flight(option) { appears_open(option.kick, game.defenders) }
}

// The other would be a late one. Nobody still has the ball after their set time without looking.
pub proof fn nobody_waits_past_their_time(game: Game, play: Play) {
  require not game.is_over()

  spec next = game.next(play)

  claim if next.possession is :held(:mate(holder)) and next.look is none {
    not is_time_up(play.plan, holder, next.tick - next.since)
  }
}

// Wherever the dog is and whatever he's doing, the holder does the same thing for the same reasons.
pub proof fn never_anticipates_the_dog(game: Game, play: Play, dog: Dog) {
  spec here = game.after_look(play)
  spec elsewhere = Game { ..game, dog }.after_look(play)

  claim identical(elsewhere, Game { ..here, dog })
}

// A play says where the dog starts, so the runs and the aim could have depended on him.
spec fn with_dog_at(play: Play, start: Point) -> Play {
  Play { ..play, lineup: Lineup { ..play.lineup, dog: start } }
}

// That covers the runs, the defenders, the ball, who has it, and the look with its reasons.
spec fn only_the_dog_differs(one: Game, other: Game) -> Bool {
  identical(other, Game { ..one, dog: other.dog })
}

pub proof fn no_tick_anticipates_the_dog(one: Game, other: Game, play: Play, start: Point) {
  require only_the_dog_differs(one, other) and not one.is_over()

  spec here = one.next(play)
  spec elsewhere = other.next(with_dog_at(play, start))

  claim only_the_dog_differs(here, elsewhere)
    or dog_gets_there(one, here)
    or dog_gets_there(other, elsewhere)
}

pub proof fn the_first_frame_ignores_the_dog(play: Play, start: Point) {
  claim only_the_dog_differs(Game(play), Game(with_dog_at(play, start)))
}

// Start the dog anywhere else, and the move is the same until he gets to the ball, which ends it.
pub proof fn no_move_anticipates_the_dog(play: Play, start: Point, now: Size) {
  spec here = play_out(play)
  spec elsewhere = play_out(with_dog_at(play, start))

  require now < here.size and now < elsewhere.size

  claim only_the_dog_differs(here[now], elsewhere[now])
    or dog_ends_it(here, now)
    or dog_ends_it(elsewhere, now)

  if now == 0 {
    the_first_frame_ignores_the_dog(play, start)
  } else {
    no_move_anticipates_the_dog(play, start, now - 1)
    no_tick_anticipates_the_dog(here[now - 1], elsewhere[now - 1], play, start)
    a_lost_ball_goes_to_the_nearest(here[now - 1], play)
    a_lost_ball_goes_to_the_nearest(elsewhere[now - 1], with_dog_at(play, start))
  }
}

spec fn dog_ends_it(frames: [Game], tick: Int) -> Bool {
  0 < tick and tick == frames.size - 1 and dog_gets_there(frames[tick - 1], frames[tick])
}

// An opponent gets the ball when one can reach it, and at no other time. That ends the move.
pub proof fn a_lost_ball_goes_to_the_nearest(game: Game, play: Play) {
  require not game.is_over() and game.next(play) returns _

  spec next = game.next(play)

  claim is_ball_lost(game, next) == (next.possession is :held(:dog) | :held(:rival(_)))
  claim if is_ball_lost(game, next) {
    next.is_over() and next.possession is :held(winner) and ball_winner(game, next) == winner
  }
}

// Whoever is given the ball did get to it, and the dog only misses out to a defender who did too.
pub proof fn the_ball_goes_to_one_who_got_there(game: Game, play: Play) {
  require not game.is_over() and game.next(play) returns _

  spec next = game.next(play)

  claim match next.possession {
    :held(:dog) => dog_gets_there(game, next)
    :held(:rival(name)) => any it in next.defenders {
      it.name == name and is_in_reach(moved_ball(game, next), it.runner)
    }
    else => not dog_gets_there(game, next)
  }
}

pub proof fn one_holder_at_most(game: Game, one: Figure, other: Figure) {
  claim if game.is_held_by(one) and game.is_held_by(other) { one == other }
}

// In two games that look the same, the opponents do the same thing next. The games may have any two
// plans, and a ball that's in flight may be meant for different players.
pub proof fn opponents_cannot_read_the_plan(
  one: Game,
  its_play: Play,
  other: Game,
  other_play: Play,
) {
  require identical(one.team, other.team) and balls_look_alike(one, other)
  require opponents_match(one, other) and one.tick == other.tick and not one.is_over()

  claim identical(one.next(its_play).defenders, other.next(other_play).defenders)
  claim identical(one.next(its_play).dog, other.next(other_play).dog)
}

spec fn opponents_match(one: Game, other: Game) -> Bool {
  identical(one.defenders, other.defenders) and identical(one.dog, other.dog)
}

pub proof fn opponents_line_up_without_the_plan(lineup: Lineup, plan: Plan, other_plan: Plan) {
  claim opponents_match(Game(Play { lineup, plan }), Game(Play { lineup, plan: other_plan }))
}

// The two plays' runs have each teammate in the same place at this tick.
spec fn places_match(one: Play, other: Play, tick: Int) -> Bool {
  require -1 <= tick <= 200

  every mate: Mate {
    identical(one.position(mate, seconds_at(tick)), other.position(mate, seconds_at(tick)))
  }
}

// This leaves out who a pass is meant for, where it's aimed, and all that the holder has weighed.
spec fn balls_look_alike(one: Game, other: Game) -> Bool {
  identical(one.ball, other.ball)
    and (one.possession is :in_flight(_)) == (other.possession is :in_flight(_))
    and if one.possession is :in_flight(_) { one.since == other.since }
}

// What's seen of a runner, which includes their speed, gives away nothing of where they'll go next.
pub proof fn a_run_shows_only_its_past(one: Play, other: Play, tick: Tick) {
  require places_match(one, other, tick - 1) and places_match(one, other, tick)

  claim identical(one.team_at(tick), other.team_at(tick))
}

// Nor does the ball give anything away. Except as it's kicked, it lies at its holder's feet or
// carries on by itself.
pub proof fn only_a_kick_turns_the_ball(game: Game, play: Play) {
  require not game.is_over() and game.next(play) returns _

  spec next = game.next(play)

  claim if next.look?.decision.chosen() is none { identical(next.ball, moved_ball(game, next)) }
}

pub proof fn the_ball_starts_at_anas_feet(play: Play) {
  claim if Game(play).look?.decision.chosen() is none {
    identical(Game(play).ball, terms.at_rest(play.lineup.starts[0]))
  }
}

// Take any two plans for one lineup. If the teammates have been in the same places so far, and the
// ball has done the same, then so do the opponents, up to and including the tick when the plans
// first part.
pub proof fn opponents_never_read_ahead(play: Play, other_plan: Plan, now: Tick) {
  spec other_play = Play { ..play, plan: other_plan }
  spec one = play_out(play)
  spec other = play_out(other_play)

  require now < one.size and now < other.size
  require every tick in 0..now { places_match(play, other_play, tick) }
  require every tick in 0..now { balls_look_alike(one[tick], other[tick]) }

  claim opponents_match(one[now], other[now])

  if now > 0 {
    opponents_never_read_ahead(play, other_plan, now - 1)

    // The first frame's speeds come from the tick before it, when no run has begun.
    prove places_match(play, other_play, -1)
    a_run_shows_only_its_past(play, other_play, now - 1)
    opponents_cannot_read_the_plan(one[now - 1], play, other[now - 1], other_play)
  }
}

// The frames begin as the dog sees a kick and bolts. For as long as that kick is on its way, he's
// still after it at the next tick. So he doesn't sniff, and the play-by-play says no more of him.
pub proof fn dog_stays_after_the_kick(frames: [Game], play: Play, now: Size) {
  require 1 <= now < frames.size
  require every i in 0..now {
    not frames[i].is_over()
      and frames[i].next(play) returns _
      and identical(frames[i + 1], frames[i].next(play))
  }

  require story.dog_news(frames[0], frames[1]) == story.bolt_line
  require every i in 1..now {
    frames[i].possession is :in_flight(_) and frames[i].since < frames[i].tick
  }

  claim frames[now].dog.mood is :charging(_)
  claim if now > 1 { story.dog_news(frames[now - 1], frames[now]) is none }

  if now > 1 { dog_stays_after_the_kick(frames, play, now - 1) }
}

// He starts to sniff just when he's at the place that he bolted for, that kick is no longer on its
// way, and there's no ball there.
pub proof fn dog_is_fooled_by_an_empty_place(game: Game, play: Play) {
  require not game.is_over() and game.dog.mood is not :sniffing(_)

  spec at = game.dog.runner.at
  spec is_at_the_place =
    game.dog.mood is :charging(spot) | :lured(spot) and distance(at, spot) <= 1.5
  spec is_on_its_way =
    game.dog.mood is :charging(_) and game.possession is :in_flight(_) and game.since < game.tick
  spec is_ball_there = distance(at, game.ball.at) <= 3.0

  claim (game.next(play).dog.mood is :sniffing(_))
    == (is_at_the_place and not is_on_its_way and not is_ball_there)
}

// Whether he's sitting, sniffing or bolting, a ball at someone's feet within 3 m gets his
// attention.
pub proof fn dog_notices_a_held_ball(game: Game, play: Play) {
  require not game.is_over() and game.possession is :held(_)
  require terms.meters_apart(game.dog.runner.at, game.ball.at) <= 3.0

  claim game.next(play).dog.mood is :chasing
}

// A goal is a shot that has had its whole flight, with no opponent getting to it.
pub proof fn only_a_shot_scores(game: Game, play: Play) {
  require not game.is_over() and game.next(play) returns _

  spec next = game.next(play)
  spec has_shot_arrived = game.possession is :in_flight(option)
    and option.pass is :shot(_)
    and next.tick >= game.since + option.kick.ticks

  claim (next.possession is :in_net) == (has_shot_arrived and not is_ball_lost(game, next))
}

pub proof fn every_star_takes_a_goal(frames: [Game]) {
  claim if frames.last()?.possession is some(:in_net) {
    stars.earned_by(frames).has(:goal)
  } else {
    stars.earned_by(frames).is_empty()
  }
}

pub proof fn decoy_star_goes_with_a_decoy_line(play: Play) {
  spec frames = play_out(play)
  spec is_goal = frames.last()?.possession == :in_net

  claim stars.earned_by(frames).has(:decoy) == (is_goal and story.says_decoy(story.entries(frames)))
}
