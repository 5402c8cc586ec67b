import ./defense { Defender }
import ./plan { Plan }
import ./play { Lineup, Play }
import ./runner { Build }
import ./samples { any_play }

fn standing(side: Side, build: Build, x: F64) -> Contender {
  Contender { side, runner: Runner { build, at: point(x, 0.0) } }
}

test "the faster runner wins some ground that's nearer to the slower" {
  // They meet where 0.6 + (x - 1.3) / 5 = 0.3 + (29.2 - x) / 9, which is at 10.3 m.
  pair = [standing(:defense, :defender, 0.0), standing(:dog, :dog, 30.0)]
  expect first_to(point(10.2, 0.0), pair) == :defense
  expect first_to(point(10.4, 0.0), pair) == :dog
}

test "a runner's momentum counts" {
  rival = standing(:defense, :defender, 12.0)
  running = Runner { build: :teammate, at: point(0.0, 0.0), velocity: point(6.0, 0.0) }
  expect first_to(point(7.5, 0.0), [rival, standing(:team, :teammate, 0.0)]) == :defense
  expect first_to(point(7.5, 0.0), [rival, Contender { side: :team, runner: running }]) == :team
}

test "the grass just ahead of a sprinter is theirs" {
  // She's 0.2 m out of reach at 6.5 m/s, which takes 0.03 s. The dog needs 0.3 + 2.2 / 9 = 0.54 s.
  sprinter = Runner { build: :teammate, at: point(0.0, 0.0), velocity: point(6.5, 0.0) }
  pair = [standing(:dog, :dog, 4.5), Contender { side: :team, runner: sprinter }]
  expect first_to(point(1.5, 0.0), pair) == :team
}

test "a patch that several can reach at once is the dog's, and then the defense's" {
  here = point(10.5, 10.5)
  defenders: List<Defender> = [Defender(:hal, :mark(:ana), here)]
  for (dog, side) in [(here, Side.dog), (point(40.0, 0.0), Side.defense)] {
    play = Play { lineup: Lineup { starts: [here; 4], defenders, dog }, plan: Plan {} }
    expect survey(Game(play)).rows[10][10] == side
  }
}

test "the strips paint every patch once, in its own color" (seed: u32) {
  patches = survey(Game(any_play(seed)))
  var painted = List.filled(30, List.filled(44, List<Side>()))
  for side in Side.all {
    for strip in patches.strips(side) {
      for i in 0..strip.length { painted[strip.row][strip.column + i].push(side) }
    }
  }

  expect painted == patches.rows.map(row => row.map(side => List.filled(1, side)))
}
