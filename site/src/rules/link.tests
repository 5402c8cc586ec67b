import ./samples { any_play, any_setup }

test "a play comes back from its link" (seed: u32, scenario: Scenario) {
  play = SharedPlay { scenario, plan: any_play(seed).plan }
  expect decode_play(encode_play(play)) == play
}

fn with_ana(orders: Str) -> SharedPlay? {
  decode_play(
    codec.base64_url(`{"scenario":"corner","plan":{"ana":ORDERS}}`.replace("ORDERS", orders))
  )
}

test "a link can't bring in a plan that the page couldn't have made" {
  expect with_ana(`{"passes":[{"ground":"ben"}]}`) is not none
  expect with_ana(`{"passes":[{"ground":"ana"}]}`) is none
  expect with_ana(`{"passes":[{"ground":"ben"},{"ground":"ben"}]}`) is none
  expect with_ana(`{"legs":[{"route":[]}]}`) is none
  expect with_ana(`{"legs":[{"route":[{"x":441,"y":0}]}]}`) is none
}

test "a situation comes back from its link" (seed: u32) {
  name = each("Sunday", "🐕".repeat(30), `"<b>#&%\`)
  shared = SharedSituation { name, lineup: any_setup(seed), plan: any_play(seed).plan }
  expect decode_situation(encode_situation(shared)) == shared
}

test "a link can't bring in a name, a place or a job that the page couldn't have made" {
  sound = json.encode(SharedSituation {
    name: "Sunday",
    lineup: Scenario.good_boy.setup(),
    plan: Plan {},
  })

  expect decode_situation(codec.base64_url(sound)) is not none
  (part, spoiled) = each(
    (`Sunday`, ""),
    (`Sunday`, ` Sunday`),
    (`Sunday`, `Sunday morning down at the park`),
    (`"x":240`, `"x":441`),
    (`"x":240`, `"x":24.5`),
    (`"ivy"`, `"hal"`),
    (`"ivy"`, `"max"`),
    (`"dev":{"x":210,"y":100},`, ""),
    (`"marks":"cleo"`, `"marks":"gus"`),
    (`"gus":{`, `"gus":{"marks":"ana",`),
  )
  expect decode_situation(codec.base64_url(sound.replace(part, spoiled))) is none
}
