// Tells a replay in words: why each pass was chosen or refused, what the dog did, and how it ended.
import ./cast { Mate, Rival }
import ./defense { Defender }
import ./game { Game, Look }
import ./passing { Option }
import ./pitch { distance }

pub const bolt_line = "Biscuit bolts for where the ball is going."
pub const decoy_line = "Decoy! Biscuit finds only grass."

pub table Ruling | label: Str {
  refused        | "Refused"
  chosen         | "Chosen"
  not_needed     | "Not needed"
}

pub data Verdict { pass: Text, ruling: Ruling, reason: Text }

pub data Entry { tick: Int, title: Text, verdicts: List<Verdict> = [], is_dog: Bool = false }

pub spec fn says_decoy(told: [Entry]) -> Bool {
  any entry in told { entry.is_dog and entry.title == decoy_line }
}

// A holder looks at every tick. A look is only told if it goes differently from the one before.
pub fn entries(frames: [Game]) -> List<Entry> {
  claim if frames.first()?.dog.mood is some(:sitting(_)) {
    says_decoy(result) == frames.any(it => it.dog.mood is :sniffing(_))
  }

  var told = List<Entry>()
  for tick, game in frames {
    invariant if frames.first()?.dog.mood is some(:sitting(_)) {
      says_decoy(told) == frames[..tick].any(it => it.dog.mood is :sniffing(_))
    }

    before: read Game? = frames.get(tick - 1)
    if before is some(earlier) and dog_news(earlier, game) is some(title) {
      told.push(Entry { tick, title, is_dog: true })
    }

    look = game.look else continue
    if game.closed_down is some(closing) and closing.tick == game.tick {
      told.push(Entry { tick, title: "{look.passer.label} is closed down by {closing.by.label}" })
    }

    if before?.look.map(gist) != gist(look) {
      told.push(Entry { tick, title: title_of(look), verdicts: verdicts(look, game.defenders) })
    }
  }

  told
}

fn gist(look: Look) -> (Mate, List<Rival>) {
  (look.passer, look.decision.refusals.map(it => it.rival))
}

pub fn dog_news(before: Game, after: Game) -> Text? {
  match (before.dog.mood, after.dog.mood) {
    (:charging(_), :charging(_)) if not before.is_kick() => none
    (_, :charging(_)) => bolt_line
    (:sniffing(_), :sniffing(_)) => none
    (_, :sniffing(_)) => decoy_line
    else => none
  }
}

fn title_of(look: Look) -> Text {
  name = look.passer.label
  if look.decision.options.is_empty() { return "{name} has no passes listed" }
  if look.decision.chosen() is none { return "{name} sees nothing open, and keeps looking" }
  if look.decision.refusals.is_empty() {
    "{name} takes the first choice"
  } else {
    "{name} goes to a backup"
  }
}

fn verdicts(look: Look, defenders: [Defender]) -> List<Verdict> {
  // Each listed pass has a verdict, in its place. Just the ones that were refused say so, and just
  // the one that was played says that.
  claim result.size == look.decision.options.size
  claim every rank, verdict in result {
    verdict.pass == look.decision.options[rank].pass.label()
      and (verdict.ruling == :refused) == (rank < look.decision.refusals.size)
      and (verdict.ruling == :chosen) == (rank == look.decision.refusals.size)
  }

  refusals = look.decision.refusals
  List.filled_by(look.decision.options.size, rank => {
    option = look.decision.options[rank]
    pass = option.pass.label()
    if refusals.get(rank) is some(race) {
      meters = distance(option.kick.motion.at, race.spot).to_fixed(0)
      Verdict {
        pass,
        ruling: :refused,
        reason: "{race.rival.label} could cut it out after {meters} m.",
      }
    } else if rank == refusals.size {
      Verdict { pass, ruling: :chosen, reason: why_open(option, defenders) }
    } else {
      Verdict { pass, ruling: :not_needed, reason: "" }
    }
  })
}

fn why_open(option: Option, defenders: [Defender]) -> Text {
  race = passing.closest_race(option.kick, defenders) else return "Nobody is defending."
  gap: Text = if race.shortfall < 0.05 { "just" } else { "{race.shortfall.to_fixed(1)} m" }
  "{race.rival.label} comes closest, and looks {gap} short."
}

pub type Winner = team | defense | dog

pub data Ending { winner: Winner, headline: Text, detail: Text }

pub fn ending(frames: [Game]) -> Ending {
  [.., before, last] = frames else panic("a move lasts for at least a tick")
  kicker = frames.last_where(it => it.is_kick())?.look?.passer.label else ""

  (winner, headline, detail): (Winner, Text, Text) = match (before.possession, last.possession) {
    (_, :in_net) => (:team, "Goal!", "{kicker} scores, with {time_left(last)} s to spare.")
    (:held(:mate(mate)), :held(:dog)) =>
      (:dog, "Biscuit has it!", "He took it from {mate.label}’s feet, and he’s not giving it back.")
    (_, :held(:dog)) =>
      (:dog, "Biscuit has it!", "{kicker} checked every defender, and never thought of the dog.")
    (:held(:mate(mate)), :held(:rival(rival))) =>
      (:defense, "Tackled", "{rival.label} took it before {mate.label} could get it away.")
    (_, :held(:rival(rival))) => (
      :defense,
      "Cut out",
      "It looked open to {kicker}, but {rival.label} was quicker than expected.",
    )
    else => (:defense, "Full time", "The whistle went before anyone scored.")
  }

  Ending { winner, headline, detail }
}

fn time_left(game: Game) -> Text { pitch.seconds_at(pitch.last_tick - game.tick).to_fixed(2) }
