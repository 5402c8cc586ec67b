import ./dog { Dog }
import ./drills { drill, top_right }
import ./pitch { Point, point }
import ./plan { Orders, Plan }
import ./samples { any_play }

fn hal_at(x: F64, y: F64) -> Defender { Defender(:hal, :mark(:ben), point(x, y)) }

const with_backups = Plan {
  ana: Orders { passes: [:ground(:ben), :ground(:cleo), :lob(:dev)], hold: 0 },
  ben: Orders { passes: [:shot(:left)], hold: 0 },
}

test "each pass on the list gets its ruling and its reason" {
  // The ball is within Hal's reach after 0.25 s, when it has gone 4.9 m. Ivy is 5 m from Cleo, and
  // can cover 3.3 of them in the second that the pass takes.
  ivy = Defender(:ivy, :mark(:cleo), point(6.0, 19.0))
  entry = entries(drill(with_backups, [hal_at(22.0, 18.0), ivy], top_right))[0]
  expect entry.title == "Ana goes to a backup"
  expect entry.verdicts == [
    Verdict { pass: "Pass to Ben", ruling: :refused, reason: "Hal could cut it out after 5 m." },
    Verdict {
      pass: "Pass to Cleo",
      ruling: :chosen,
      reason: "Ivy comes closest, and looks 1.7 m short.",
    },
    Verdict { pass: "Lob to Dev", ruling: :not_needed, reason: "" },
  ]
}

test "every kick is told, and every refusal is covered by an entry that names the defender" (
  seed: u32,
) {
  frames = game.play_out(any_play(seed))
  told = entries(frames).filter(it => not it.is_dog)
  for frame in frames {
    look = frame.look else continue
    entry = told.last_where(it => it.tick <= frame.tick) else panic("a look wasn't told")
    expect entry.title.starts_with(look.passer.label)
    expect entry.verdicts.any(it => it.ruling == :chosen) == frame.is_kick()
    for rank, race in look.decision.refusals {
      expect entry.verdicts[rank].reason.starts_with(race.rival.label)
    }
  }
}

fn in_the_way(look: Look) -> List<Rival> { look.decision.refusals.map(it => it.rival) }

// A hold that ends early has a line of its own as well.
test "a look gets a line just when it's the holder's first, or the defenders in the way change" (
  seed: u32,
) {
  frames = game.play_out(any_play(seed))
  var expected = List<Int>(), earlier: List<Rival>? = none
  for frame in frames {
    if frame.closed_down?.tick == frame.tick { expected.push(frame.tick) }
    blockers = frame.look.map(in_the_way)
    if blockers is not none and blockers != earlier { expected.push(frame.tick) }
    earlier = if frame.is_kick() { none } else { blockers }
  }

  expect entries(frames).filter(it => not it.is_dog).map(it => it.tick) == expected
}

test "a hold that ends early has one line, just before its first look's" (seed: u32) {
  frames = game.play_out(any_play(seed))
  told = entries(frames)
  early = frames.filter(it => it.closed_down?.tick == it.tick)
  expect told.count(it => it.title.contains("closed down")) == early.size
  for frame in early {
    (some(look), some(closing)) = (frame.look, frame.closed_down) else panic("nobody looked")
    title = "{look.passer.label} is closed down by {closing.by.label}"
    at = told.find(Entry { tick: frame.tick, title }) else panic("it wasn't told")
    expect told[at + 1].tick == frame.tick and told[at + 1].title == title_of(look)
  }
}

test "a chosen pass's reason is about where the defenders were at the kick" (seed: u32) {
  frames = game.play_out(any_play(seed))
  for entry in entries(frames) {
    verdict = entry.verdicts.first_where(it => it.ruling == :chosen) else continue
    :in_flight(option) = frames[entry.tick].possession else panic("the chosen pass wasn't played")
    expect verdict.pass == option.pass.label()

    race = passing.closest_race(option.kick, frames[entry.tick].defenders) else continue
    expect race.shortfall > 0.0 and verdict.reason.starts_with(race.rival.label)
    expect verdict.reason.ends_with(
      if race.shortfall < 0.05 { " just short." } else { " {race.shortfall.to_fixed(1)} m short." }
    )
  }
}

test "an ending names the teammate who had the ball last" (seed: u32) {
  frames = game.play_out(any_play(seed))
  var last = Mate.ana
  for frame in frames {
    if frame.possession is :held(:mate(mate)) { last = mate }
    if frame.look is some(look) { last = look.passer }
  }

  told = ending(frames)
  expect told.headline == "Full time" or told.detail.contains(last.label)
}

test "each ending names who did what" {
  expect ending(drill(with_backups, [], top_right)).detail == "Ben scores, with 8.55 s to spare."
  expect ending(drill(with_backups, [], point(22.0, 12.0))).detail.starts_with("Ana checked every")
  expect ending(drill(Plan {}, [], top_right)).detail.starts_with("He took it from Ana’s feet")
  expect ending(drill(Plan {}, [hal_at(22.0, 18.0)], top_right)).detail
    .starts_with("Hal took it before Ana")
}

test "a pass that's cut out, and a move that runs out of time, are told as such" {
  kicked = drill(with_backups, [], top_right)[0]
  cut_out = Game { ..kicked, possession: :held(:rival(:jo)), tick: 1, look: none }
  expect ending([kicked, cut_out]).detail.starts_with("It looked open to Ana, but Jo")
  expect ending([kicked, Game { ..kicked, tick: 200 }]).headline == "Full time"
}

test "going straight from one kick to the next is a second bolt" {
  kicked = drill(with_backups, [], top_right)[0]
  charging = Game { ..kicked, dog: Dog { ..kicked.dog, mood: :charging(top_right) } }
  expect dog_news(charging, Game { ..charging, tick: 1 }) == bolt_line
  expect dog_news(Game { ..charging, tick: 1 }, Game { ..charging, tick: 2 }) is none
}

test "he bolts once at most for a kick, and is only fooled after a teammate has taken it" (
  seed: u32,
) {
  frames = game.play_out(any_play(seed))
  news = entries(frames).filter(it => it.is_dog)

  // The tick of the kick that he last bolted for. He acts on what he saw a tick ago.
  var kicked_at: Int? = none
  for frame in frames[1..] {
    seen = frames[frame.tick - 1]
    line = news.first_where(it => it.tick == frame.tick)?.title else ""
    if line.starts_with("Biscuit bolts") {
      expect seen.possession is :in_flight(_) and kicked_at != seen.since
      kicked_at = seen.since
    }

    is_sniffing = frame.dog.mood is :sniffing(_)
    expect line.starts_with("Decoy!") == (is_sniffing and seen.dog.mood is not :sniffing(_))
    if is_sniffing {
      // A change of possession that doesn't end the move is a teammate's.
      expect kicked_at is some(tick) and seen.since > tick
    }

    if line.starts_with("Decoy!") { expect distance(seen.dog.runner.at, seen.ball.at) > 3.0 }
  }
}
