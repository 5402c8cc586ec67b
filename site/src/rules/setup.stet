// A lineup as it's set up, saved and shared, and what makes it a fair start.
import json { Json }
import ./cast { Figure, Mate, Rival }
import ./defense { Defender, Job }
import ./pitch { Point }
import ./plan { Spot }
import ./play { Lineup }
import ./terms { is_fair, is_too_close, marked_by, start_of }

pub const in_goal = Spot { x: 220, y: 15 }

// A defender who marks nobody minds the space where they start.
pub data Post { at: Spot, marks: Mate? = none }

// Each figure has a field, so nobody can be here twice, Gus can have no other job, and nothing
// records the order in which they were set up. A defender who isn't playing is none.
pub data Layout {
  ana: Spot,
  ben: Spot,
  cleo: Spot,
  dev: Spot,
  gus: Spot? = none,
  hal: Post? = none,
  ivy: Post? = none,
  jo: Post? = none,
  kit: Post? = none,
  lou: Post? = none,
  dog: Spot,
}

pub Layout is Json

// A fair start. It's tested as it's read, so storage and links can't bring in any other.
pub type Setup = Layout where it.clash() is none

// Two figures who are too close together.
pub data Clash { one: Figure, other: Figure }

pub fn Layout.post(self, rival: Rival) -> Post? {
  match rival {
    :gus => Post { at: try @gus }
    :hal => @hal
    :ivy => @ivy
    :jo => @jo
    :kit => @kit
    :lou => @lou
  }
}

pub fn Layout.place(self, figure: Figure) -> Spot? {
  claim result == start_of(figure, self)

  match figure {
    :mate(:ana) => @ana
    :mate(:ben) => @ben
    :mate(:cleo) => @cleo
    :mate(:dev) => @dev
    :rival(rival) => @post(rival)?.at
    :dog => @dog
  }
}

pub fn Layout.clash(self) -> Clash? {
  claim (result is none) == is_fair(self)
  claim if result is some(it) {
    is_too_close(it.one, it.other, self) or is_too_close(it.other, it.one, self)
  }

  for one in cast.figures {
    if cast.figures.first_where(other => @crowds(one, other)) is some(other) {
      return Clash { one, other }
    }
  }

  none
}

// This is in whole tenths, so that a gap of exactly the least is never rounded down.
fn Layout.crowds(self, one: Figure, other: Figure) -> Bool {
  claim result == (is_too_close(one, other, self) or is_too_close(other, one, self))

  (some(here), some(there)) = (@place(one), @place(other)) else return false
  (across, along, least) = (here.x - there.x, here.y - there.y, least_gap(one, other))
  one != other and across * across + along * along < least * least
}

// In tenths of a meter.
table least_gap(one: Figure, other: Figure) -> Int {
  :mate(_)    | :mate(_)    => 20
  :mate(:ana) | _           => 50
  _           | :mate(:ana) => 50
  _           | _           => 20
}

pub fn Clash.reason(self) -> Text {
  meters = least_gap(@one, @other) / 10
  "{@one.label()} and {@other.label()} have to start at least {meters}.0 m apart."
}

pub fn Layout.lineup(self) -> Lineup {
  // The move has everyone who's playing and nobody else, each where they were set up.
  claim every mate: Mate { is_at(result.start(mate), start_of(:mate(mate), self)) }
  claim is_at(result.dog, start_of(:dog, self))
  claim every it in result.defenders { is_at(it.runner.at, start_of(:rival(it.name), self)) }
  claim every it in result.defenders {
    match it.job {
      :keep_goal => it.name == :gus
      :mark(mate) => marked_by(it.name, self) == mate
      :mind_space(middle) =>
        it.name != :gus and marked_by(it.name, self) is none and identical(middle, it.runner.at)
    }
  }

  claim every rival: Rival {
    result.defenders.any(it => it.name == rival) == (start_of(:rival(rival), self) is not none)
  }

  Lineup {
    starts: [@ana.point(), @ben.point(), @cleo.point(), @dev.point()],
    defenders: Rival.all.filter_map(rival => @defender(rival)),
    dog: @dog.point(),
  }
}

spec fn is_at(at: Point, spot: Spot?) -> Bool { spot is some(it) and identical(at, it.point()) }

fn Layout.defender(self, rival: Rival) -> Defender? {
  post = try @post(rival)
  job: Job = match (rival, post.marks) {
    (:gus, _) => :keep_goal
    (_, some(mate)) => :mark(mate)
    (_, none) => :mind_space(post.at.point())
  }

  Defender(rival, job, post.at.point())
}

// The figure may now be too close to another, as it may be in the middle of a drag. A defender who
// isn't playing stays off.
pub fn Layout.with_place(self, figure: Figure, at: Spot) -> Layout {
  claim every it: Figure {
    start_of(it, result)
      == if it == figure and start_of(it, self) is not none { some(at) } else { start_of(it, self) }
  }

  claim every rival: Rival { marked_by(rival, result) == marked_by(rival, self) }

  match figure {
    :mate(:ana) => Layout { ..self, ana: at }
    :mate(:ben) => Layout { ..self, ben: at }
    :mate(:cleo) => Layout { ..self, cleo: at }
    :mate(:dev) => Layout { ..self, dev: at }
    :rival(rival) => @with_post(rival, @post(rival).map(it => Post { ..it, at }))
    :dog => Layout { ..self, dog: at }
  }
}

fn Layout.with_post(self, rival: Rival, post: Post?) -> Layout {
  match rival {
    :gus => Layout { ..self, gus: post?.at }
    :hal => Layout { ..self, hal: post }
    :ivy => Layout { ..self, ivy: post }
    :jo => Layout { ..self, jo: post }
    :kit => Layout { ..self, kit: post }
    :lou => Layout { ..self, lou: post }
  }
}

pub fn checked(layout: Layout) -> Setup fails Clash {
  claim succeeds == is_fair(layout)
  claim if succeeds { result == layout }

  if layout.clash() is some(clash) { fail clash }
  layout
}

pub fn with_job(setup: Setup, rival: Rival, marks: Mate?) -> Setup {
  claim every it: Figure { start_of(it, result) == start_of(it, setup) }
  claim every it: Rival {
    marked_by(it, result)
      == if it == rival and it != :gus and setup.post(it) is not none {
        marks
      } else {
        marked_by(it, setup)
      }
  }

  setup.with_post(rival, setup.post(rival).map(it => Post { ..it, marks }))
}

pub fn without(setup: Setup, rival: Rival) -> Setup {
  claim result.post(rival) is none and keeps_all_but(rival, setup, result)

  setup.with_post(rival, none)
}

spec fn keeps_all_but(rival: Rival, before: Layout, after: Layout) -> Bool {
  (every it: Figure {
    it == :rival(rival) or start_of(it, after) == start_of(it, before)
  }) and every it: Rival { it == rival or marked_by(it, after) == marked_by(it, before) }
}

// These are 10 m apart, so no figure can crowd two of them, and ten figures can't crowd all twelve.
const spare_spots: List<Spot> =
  [50, 150, 250].flat_map(y => [170, 270, 70, 370].map(x => Spot { x, y }))

pub fn with_added(setup: Setup, rival: Rival) -> Setup {
  claim result.post(rival) is not none and keeps_all_but(rival, setup, result)
  claim if setup.post(rival) is none { marked_by(rival, result) is none }

  if setup.post(rival) is not none { return setup }

  spots = if rival == :gus { [in_goal] + spare_spots } else { spare_spots }
  for at in spots {
    if Setup.of(setup.with_post(rival, Post { at })) is some(added) { return added }
  }

  panic("ten figures can't crowd every spare spot")
}

// A board can only hold a Setup, so this covers the six, every change, storage and links.
pub proof fn every_setup_is_fair(setup: Setup) { claim is_fair(setup) }

// The harm in a refusal would be to blame two figures who have nothing to do with the move.
pub proof fn a_refusal_names_whoever_moved(setup: Setup, figure: Figure, to: Spot) {
  claim if setup.with_place(figure, to).clash() is some(it) {
    it.one == figure or it.other == figure
  }
}
