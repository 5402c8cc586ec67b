// When the team loses the ball, and who gets it.
import ../game { Game }
import ../play { Play }
import ../terms { ball_winner, dog_gets_there, is_ball_lost, is_in_reach, moved_ball }

// An opponent gets the ball when one can reach it, and at no other time. That ends the move.
pub proof fn a_lost_ball_goes_to_the_nearest(game: Game, play: Play) {
  require not game.is_over() and game.next(play) returns _

  spec next = game.next(play)

  claim is_ball_lost(game, next) == (next.possession is :held(:dog) | :held(:rival(_)))
  claim if is_ball_lost(game, next) {
    next.is_over() and next.possession is :held(winner) and ball_winner(game, next) == winner
  }
}

// Whoever is given the ball did get to it, and the dog only misses out to a defender who did too.
pub proof fn the_ball_goes_to_one_who_got_there(game: Game, play: Play) {
  require not game.is_over() and game.next(play) returns _

  spec next = game.next(play)

  claim match next.possession {
    :held(:dog) => dog_gets_there(game, next)
    :held(:rival(name)) => any it in next.defenders {
      it.name == name and is_in_reach(moved_ball(game, next), it.runner)
    }
    else => not dog_gets_there(game, next)
  }
}
