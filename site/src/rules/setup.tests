import random
import ./game
import ./play { Play }
import ./samples { any_play, any_setup }
import ./scenarios { Scenario }
import ./pitch
import ./story

const good_boy = Scenario.good_boy.setup()

test "the six are fair starts" { expect each(Scenario.all).setup().clash() is none }

test "exactly the least gap is fair, and a tenth less isn't" {
  expect Layout { ..good_boy, dog: Spot { x: 210, y: 230 } }.clash() is none
  expect Layout { ..good_boy, dog: Spot { x: 211, y: 230 } }.clash()?.reason()
    == "Ana and Biscuit have to start at least 5.0 m apart."
  expect Layout { ..good_boy, hal: Post { at: Spot { x: 82, y: 266 } } }.clash() is none
  expect Layout { ..good_boy, hal: Post { at: Spot { x: 82, y: 265 } } }.clash()?.reason()
    == "Ben and Hal have to start at least 2.0 m apart."
}

test "a teammate may stand 2 m from Ana, but no defender may, even Gus" {
  beside = Spot { x: 260, y: 270 }
  expect Layout { ..good_boy, ben: beside }.clash() is none
  expect Layout { ..good_boy, gus: beside }.clash()
    == Clash { one: :mate(:ana), other: :rival(:gus) }
}

test "an unfair start can't be read as a setup" {
  text = json.encode(Layout { ..good_boy, ivy: good_boy.hal })
  expect json.try_decode<Layout>(text) is not none and json.try_decode<Setup>(text) is none
  expect json.try_decode<Setup>(json.encode(good_boy)) == good_boy
}

type Offset = Int where -55 <= it <= 55

test "a move is refused just when it's unfair, and the refusal names whoever moved" (
  seed: u32,
  across: Offset,
  along: Offset,
) {
  (before, mover) = (any_setup(seed), cast.figures[Int(seed) % 11])
  beside = before.place(cast.figures[Int(seed) / 11 % 11]) else return
  if before.place(mover) is none { return }

  to = Spot { x: (beside.x + across).clamp(0, 440), y: (beside.y + along).clamp(0, 300) }
  too_close = cast.figures.filter(other => {
    there = before.place(other) else return false
    pair = [mover, other]
    least = if pair.has(:mate(:ana)) and pair.any(it => it is not :mate(_)) { 5.0 } else { 2.0 }
    other != mover and pitch.distance(to.point(), there.point()) < least - 0.00001
  })

  after = checked(before.with_place(mover, to)) catch clash {
    expect [clash.one, clash.other].has(mover)
    expect too_close.has(if clash.one == mover { clash.other } else { clash.one })
    return
  }

  expect too_close == [] and after.place(mover) == to
}

test "a defender who's added minds a fair spot, and Gus goes in goal if he can" {
  expect with_added(good_boy, :jo).lineup().defenders.last()?.job
    == :mind_space(pitch.point(17.0, 5.0))
  expect with_added(without(good_boy, :hal), :hal).hal?.marks is none
  expect with_added(without(good_boy, :gus), :gus) == good_boy

  dog_in_goal = checked(without(good_boy, :gus).with_place(:dog, in_goal))
  expect with_added(dog_in_goal, :gus).gus == Spot { x: 170, y: 50 }
}

test "there's room for the last defender, even with everyone else on a spare spot" (seed: u32) {
  var spots = copy spare_spots, rng = random.new(seed)
  rng.shuffle(edit spots)
  var layout: Layout = Scenario.the_bus.setup()
  for i, figure in cast.figures { layout = layout.with_place(figure, spots[i]) }

  rival = Rival.all[rng.below(6)]
  expect with_added(without(checked(layout), rival), rival).lineup().defenders.size == 6
}

test "a defender who minds a space takes it along, and one who marks goes on marking" {
  moved = good_boy
    .with_place(:rival(:ivy), Spot { x: 10, y: 20 })
    .with_place(:rival(:hal), Spot { x: 230, y: 140 })
  expect moved.lineup().defenders.map(it => it.job)
    == [:keep_goal, :mark(:cleo), :mind_space(pitch.point(1.0, 2.0))]
  expect with_job(good_boy, :gus, :ana) == good_boy
}

test "the order of setting up makes no difference to the lineup" (seed: u32) {
  wanted = any_setup(seed)
  var built: Layout = wanted, order = copy Rival.all, rng = random.new(seed)
  for rival in Rival.all { built = built.with_post(rival, none) }
  rng.shuffle(edit order)
  for rival in order { built = built.with_post(rival, wanted.post(rival)) }
  expect built.lineup() == wanted.lineup()
}

test "any play from any setup can be played out and told" (seed: u32) {
  frames = game.play_out(Play { lineup: any_setup(seed).lineup(), plan: any_play(seed).plan })
  expect story.entries(frames).all(it => not it.title.is_empty())
  expect not story.ending(frames).headline.is_empty()
}

test "Ana can shoot from the very spot that she aims at" {
  lineup = checked(without(good_boy, :gus).with_place(:mate(:ana), Spot { x: 194, y: 0 })).lineup()
  shoots = plan.Plan { ana: plan.Orders { passes: [:shot(:left)], hold: 0 } }
  expect story.ending(game.play_out(Play { lineup, plan: shoots })).headline == "Goal!"
}
