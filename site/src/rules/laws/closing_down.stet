// When a hold ends, with and without "Sooner if closed down". The first claim is the rule.
import ../cast { Mate }
import ../game { ClosingDown, Game, play_out }
import ../pitch { Tick }
import ../play { Play }
import ../terms { appears_open, is_ball_lost, is_closed_down, is_nearest, is_time_up, next_holder }
import ./brief { every_move_takes_the_first_open_pass }

// This goes by where everyone has been, and not by the game's record. A holder looks just when
// their time is up, or they've been closed down at some tick since they last got the ball.
pub proof fn a_hold_ends_on_time_or_when_closed_down(play: Play, now: Size) {
  spec frames = play_out(play)

  require now < frames.size

  claim if holder_at(frames, now) is some((holder, got_at)) {
    (frames[now].look is not none)
      == (is_time_up(play.plan, holder, now - got_at)
        or any tick in got_at..=now { is_closed_down(frames[tick], play.plan, holder) })
  }

  every_move_takes_the_first_open_pass(play)
  if now == 0 {
    the_first_frame_records_a_closing_down(play)
  } else {
    a_hold_ends_on_time_or_when_closed_down(play, now - 1)
    every_tick_records_a_closing_down(frames[now - 1], play)
  }
}

// With no box ticked nobody is closed down, so `holder_obeys` leaves only the set time.
pub proof fn no_hold_ends_early_without_a_box(play: Play, now: Size) {
  spec frames = play_out(play)

  require now < frames.size
  require every mate: Mate { not terms.orders_for(mate, play.plan).sooner_if_closed_down }

  claim frames[now].closed_down is none

  if now > 0 { no_hold_ends_early_without_a_box(play, now - 1) }
}

// One harm would be a rash pass. Whether a hold ends on time or early, and whoever ended it, the
// holder plays the same pass, and refuses the same ones for the same reasons.
pub proof fn closing_down_changes_no_choice(game: Game, play: Play, got_at: Tick) {
  require game.possession is :held(:mate(_)) and game.look is none

  spec hurried = game.after_look(play)
  spec calm = Game { ..game, since: got_at, closed_down: none }.after_look(play)

  claim if hurried.look is not none and calm.look is not none {
    identical(hurried.look, calm.look) and identical(hurried.possession, calm.possession)
  }

  claim if hurried.possession is :in_flight(option) { appears_open(option.kick, game.defenders) }
}

// The other would be a late one. Nobody still has the ball after their set time without looking.
pub proof fn nobody_waits_past_their_time(game: Game, play: Play) {
  require not game.is_over()

  spec next = game.next(play)

  claim if next.possession is :held(:mate(holder)) and next.look is none {
    not is_time_up(play.plan, holder, next.tick - next.since)
  }
}

// The teammate who has the ball at this tick of a move, and the tick when they got it.
spec fn holder_at(frames: [Game], now: Size) -> (Mate, Int)? {
  require now < frames.size

  if now == 0 { return (:ana, 0) }
  if is_ball_lost(frames[now - 1], frames[now]) { none } else { next_holder(frames[now - 1]) }
}

pub proof fn every_tick_records_a_closing_down(game: Game, play: Play) {
  require not game.is_over() and game.next(play) returns _

  spec next = game.next(play)
  spec earlier = if game.possession is :held(_) { game.closed_down } else { none }

  claim if next_holder(game) is some((holder, got_at)) and not is_ball_lost(game, next) {
    record_is_right(next, play, holder, got_at, earlier)
  }
}

pub proof fn the_first_frame_records_a_closing_down(play: Play) {
  claim record_is_right(Game(play), play, :ana, 0, none)
}

// The frame's record of a closing down is right, given the `earlier` one in this hold, if any. A
// new one is made just when the holder is closed down before their time is up, and names the
// nearest.
spec fn record_is_right(
  frame: Game,
  play: Play,
  holder: Mate,
  got_at: Int,
  earlier: ClosingDown?,
) -> Bool {
  is_holding = earlier is none and not is_time_up(play.plan, holder, frame.tick - got_at)
  if is_holding and is_closed_down(frame, play.plan, holder) {
    frame.closed_down is some(it)
      and it.tick == frame.tick
      and is_nearest(it.by, frame.team[Int(holder)].at, frame.defenders)
  } else {
    frame.closed_down == earlier
  }
}
