import ../rules/samples { any_play }

fn old_text(plans: [(Scenario, Plan)]) -> Text { json.encode(Map.of(plans, it => it)) }

fn six_plans(seed: u32) -> List<(Scenario, Plan)> {
  Scenario.all.map(it => (it, any_play(seed +% u32(Int(it))).plan))
}

test "sound text gives just the plays that are in it" (seed: u32, listed: Set<Scenario>) {
  plans = six_plans(seed)
  text = old_text(plans.reversed().filter(it => listed.has(it.0)))
  for (scenario, plan) in plans {
    expected: Saved = if listed.has(scenario) { :readable(plan) } else { :nothing }
    expect in_old_text(text, scenario) == expected
    expect in_old_text(json.pretty(text), scenario) == expected
  }
}

test "a stray character costs only the play that it's in, and is never taken for no play" (
  seed: u32,
  hurt: Scenario,
  place: u16,
) {
  plans = six_plans(seed)
  entry = json.encode(plans[Int(hurt)])
  at = 1 + Int(place) % (entry.size - 1)
  text = old_text(plans).replace(entry, "{entry[..at]}{each("\"", "]", "}", "é")}{entry[at..]}")
  for (scenario, plan) in plans {
    saved = in_old_text(text, scenario)
    expect if scenario == hurt { saved != :nothing } else { saved == :readable(plan) }
  }
}

test "text that's cut short gives the plays before the cut, and owns up to the rest" (
  seed: u32,
  place: u16,
) {
  plans = six_plans(seed)
  whole = old_text(plans)
  text = whole[..Int(place) % whole.size]
  for (scenario, plan) in plans {
    saved = in_old_text(text, scenario)
    if text.contains(json.encode((scenario, plan))) {
      expect saved == :readable(plan)
    } else {
      expect saved is :unreadable | :unknown
    }
  }
}

test "an older text never stands in for a newer play, even one that can't be read" {
  older = `[["corner",{}]]`
  expect in_old_texts([], :corner) == :nothing
  expect in_old_texts([`[["shadows",{}]]`, older], :corner) == :readable(Plan {})
  expect in_old_texts([`[["corner",null]]`, older], :corner) == :unreadable
  expect in_old_texts([`[["corne",{}]]`, older], :corner) == :unknown
}
