// Each situation has three stars to earn, and each of them takes a goal.
import json { Json }
import ./cast { Mate }
import ./game { Game }

pub table Star | label: Str {
  goal         | "Score"
  decoy        | "Score, and leave Biscuit sniffing for a decoy"
  teamwork     | "Score with a touch for all four"
}

pub Star is Json

pub fn earned_by(frames: [Game]) -> List<Star> {
  if frames.last()?.possession != :in_net { return [] }

  Star.all.filter(star => match star {
    :goal => true
    :decoy => frames.any(game => game.dog.mood is :sniffing(_))

    // In a move that scores, everyone who got the ball also looked for a pass.
    :teamwork => Mate.all.all(mate => frames.any(game => game.look?.passer == mate))
  })
}
