import ./scenarios { Scenario }

const good_boy = Scenario.good_boy.setup()

test "the six are fair starts" { expect each(Scenario.all).setup().clash() is none }

test "exactly the least gap is fair, and a tenth less isn't" {
  expect Layout { ..good_boy, dog: Spot { x: 210, y: 230 } }.clash() is none
  expect Layout { ..good_boy, dog: Spot { x: 211, y: 230 } }.clash()?.reason()
    == "Ana and Biscuit have to start at least 5.0 m apart."
  expect Layout { ..good_boy, hal: Post { at: Spot { x: 82, y: 266 } } }.clash() is none
  expect Layout { ..good_boy, hal: Post { at: Spot { x: 82, y: 265 } } }.clash()?.reason()
    == "Ben and Hal have to start at least 2.0 m apart."
}

test "a teammate may stand 2 m from Ana, but no defender may, even Gus" {
  beside = Spot { x: 260, y: 270 }
  expect Layout { ..good_boy, ben: beside }.clash() is none
  expect Layout { ..good_boy, gus: beside }.clash()
    == Clash { one: :mate(:ana), other: :rival(:gus) }
}

test "an unfair start can't be read as a setup" {
  text = json.encode(Layout { ..good_boy, ivy: good_boy.hal })
  expect json.try_decode<Layout>(text) is not none and json.try_decode<Setup>(text) is none
  expect json.try_decode<Setup>(json.encode(good_boy)) == good_boy
}
