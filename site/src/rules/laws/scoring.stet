// What counts as a goal, and the stars that one earns.
import ../game { Game, play_out }
import ../play { Play }
import ../stars
import ../story
import ../terms { is_ball_lost }

// A goal is a shot that has had its whole flight, with no opponent getting to it.
pub proof fn only_a_shot_scores(game: Game, play: Play) {
  require not game.is_over() and game.next(play) returns _

  spec next = game.next(play)
  spec has_shot_arrived = game.possession is :in_flight(option)
    and option.pass is :shot(_)
    and next.tick >= game.since + option.kick.ticks

  claim (next.possession is :in_net) == (has_shot_arrived and not is_ball_lost(game, next))
}

pub proof fn every_star_takes_a_goal(frames: [Game]) {
  claim if frames.last()?.possession is some(:in_net) {
    stars.earned_by(frames).has(:goal)
  } else {
    stars.earned_by(frames).is_empty()
  }
}

pub proof fn decoy_star_goes_with_a_decoy_line(play: Play) {
  spec frames = play_out(play)
  spec is_goal = frames.last()?.possession == :in_net

  claim stars.earned_by(frames).has(:decoy) == (is_goal and story.says_decoy(story.entries(frames)))
}
