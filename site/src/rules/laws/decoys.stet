// When Biscuit is fooled, and when he isn't.
import ../game { Game }
import ../pitch { distance }
import ../play { Play }
import ../story
import ../terms

// He starts to sniff just when he's at the place that he bolted for, that kick is no longer on its
// way, and there's no ball there.
pub proof fn dog_is_fooled_by_an_empty_place(game: Game, play: Play) {
  require not game.is_over() and game.dog.mood is not :sniffing(_)

  spec at = game.dog.runner.at
  spec is_at_the_place =
    game.dog.mood is :charging(spot) | :lured(spot) and distance(at, spot) <= 1.5
  spec is_on_its_way =
    game.dog.mood is :charging(_) and game.possession is :in_flight(_) and game.since < game.tick
  spec is_ball_there = distance(at, game.ball.at) <= 3.0

  claim (game.next(play).dog.mood is :sniffing(_))
    == (is_at_the_place and not is_on_its_way and not is_ball_there)
}

// The frames begin as the dog sees a kick and bolts. For as long as that kick is on its way, he's
// still after it at the next tick. So he doesn't sniff, and the play-by-play says no more of him.
pub proof fn dog_stays_after_the_kick(frames: [Game], play: Play, now: Size) {
  require 1 <= now < frames.size
  require every i in 0..now {
    not frames[i].is_over()
      and frames[i].next(play) returns _
      and identical(frames[i + 1], frames[i].next(play))
  }

  require story.dog_news(frames[0], frames[1]) == story.bolt_line
  require every i in 1..now {
    frames[i].possession is :in_flight(_) and frames[i].since < frames[i].tick
  }

  claim frames[now].dog.mood is :charging(_)
  claim if now > 1 { story.dog_news(frames[now - 1], frames[now]) is none }

  if now > 1 { dog_stays_after_the_kick(frames, play, now - 1) }
}

// Whether he's sitting, sniffing or bolting, a ball at someone's feet within 3 m gets his
// attention.
pub proof fn dog_notices_a_held_ball(game: Game, play: Play) {
  require not game.is_over() and game.possession is :held(_)
  require terms.meters_apart(game.dog.runner.at, game.ball.at) <= 3.0

  claim game.next(play).dog.mood is :chasing
}
