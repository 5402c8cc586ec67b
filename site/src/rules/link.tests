import ./samples { any_play }

test "a play comes back from its link" (seed: u32, scenario: Scenario) {
  play = SharedPlay { scenario, plan: any_play(seed).plan }
  expect decode(encode(play)) == play
}

fn with_ana(orders: Str) -> SharedPlay? {
  decode(codec.base64_url(`{"scenario":"corner","plan":{"ana":ORDERS}}`.replace("ORDERS", orders)))
}

test "a link can't bring in a plan that the page couldn't have made" {
  expect with_ana(`{"passes":[{"ground":"ben"}]}`) is not none
  expect with_ana(`{"passes":[{"ground":"ana"}]}`) is none
  expect with_ana(`{"passes":[{"ground":"ben"},{"ground":"ben"}]}`) is none
  expect with_ana(`{"legs":[{"route":[]}]}`) is none
  expect with_ana(`{"legs":[{"route":[{"x":441,"y":0}]}]}`) is none
}
