// Setting up a situation of your own: the figure that's selected, and changes to the lineup.
import widgets/toasts
import ../rules/cast { Figure, Mate, Rival }
import ../rules/meters { Entry }
import ../rules/pitch { Point, distance }
import ../rules/plan { Spot }
import ../rules/play { Play }
import ../rules/setup
import ./history { Adjustment }
import ./pencil
import ./playback
import ./playbook

// A tap that slips less than this only selects its figure, and so costs no stars.
const slip = 0.6

// The figure keeps its `offset` from the pointer. `to` is none until the pointer has really moved.
data Drag { pointer: Int, figure: Figure, pressed: Point, offset: Point, to: Spot? = none }

pub var is_on = false

// The six can never be set up.
tested claim if @is_on { playbook.situation is :own(_) }

var picked = Figure.mate(:ana)
var drag: Drag? = none

// What's been typed for the selected figure's place, and not yet taken.
var typed: Entry? = none

pub live is_dragging = @drag is not none

// Those who are playing.
pub live figures = cast.figures.filter(it => playbook.board.setup.place(it) is not none)

// Undo or another tab can take the picked defender off.
pub live selected = if @figures.has(@picked) { @picked } else { Figure.mate(playbook.selected) }

// Where everyone is drawn. The lineup isn't changed until the drag is over, and only if it's fair.
live layout: setup.Layout = if @drag is some(held) and held.to is some(to) {
  playbook.board.setup.with_place(held.figure, to)
} else {
  playbook.board.setup
}

pub live draft = Play { lineup: @layout.lineup(), plan: playbook.board.plan }
live place = spot_of(@selected)

// What the two fields show.
pub live entry = @typed else Entry.of(@place)

// A drag, a key, Undo or another tab has the last word on a figure that it moves.
task follow_the_figure {
  restart on @selected, @place

  @typed = none
}

fn spot_of(figure: Figure) -> Spot {
  @layout.place(figure) else panic("that figure isn't playing")
}

pub fn begin() {
  playback.leave()
  select(:mate(playbook.selected))
  @is_on = true
}

// Returns false if setting up has to go on.
pub fn finish() -> ignorable Bool {
  if not take_typed() { return false }

  end()
  true
}

pub fn end() {
  playbook.end_gestures()
  @typed = none
  @is_on = false
}

// Returns false if the figure that's selected has to stay so.
pub fn pick(figure: Figure) -> ignorable Bool {
  if figure != @selected and not take_typed() { return false }

  select(figure)
  true
}

fn select(figure: Figure) {
  if figure is :mate(mate) { playbook.select(mate) } else { playbook.end_gestures() }
  @picked = figure
}

pub fn select_next() {
  pick(@figures[((@figures.find(@selected) else 0) + 1) % @figures.size])
}

pub fn set_typed(entry: Entry) { @typed = entry }

// Moves the selected figure to any place that's been typed, or else says why not and returns false.
// The two numbers are taken together, since the place halfway between might not be fair.
pub fn take_typed() -> ignorable Bool {
  (figure, entered) = (copy @selected, copy @typed else return true)
  if playbook.catch_up() == :loss or @selected != figure { return false }

  to = entered.spot() catch misfit {
    toasts.show(misfit.reason)
    return false
  }

  @typed = none
  move(figure, to)
  playbook.board.setup.place(figure) == to
}

fn move(figure: Figure, to: Spot, adjustment: Adjustment? = none) {
  moved = setup.checked(playbook.board.setup.with_place(figure, to)) catch clash {
    return toasts.show(clash.reason())
  }

  playbook.set_up(moved, adjustment)
}

pub fn nudge(step: Point) {
  cancel_drag()
  move(@selected, Spot.nearest(@place.point() + step), adjustment: :place)
}

pub fn press(pointer: Int, at: Point) {
  if @drag is some(held) and held.pointer != pointer { return }

  figure = @figures.min_by(it => distance(spot_of(it).point(), at)) else return
  offset = spot_of(figure).point() - at
  if offset.length() > pencil.grab_radius or not pick(figure) { return }

  @drag = Drag { pointer, figure, pressed: at, offset }
}

pub fn drag_to(pointer: Int, at: Point) {
  if edit @drag is some(held) and held.pointer == pointer {
    has_moved = held.to is not none or distance(held.pressed, at) >= slip
    if has_moved { held.to = Spot.nearest(at + held.offset) }
  }
}

pub fn lift(pointer: Int) {
  held = copy @drag else return
  if held.pointer != pointer { return }

  cancel_drag()
  if held.to is some(to) { move(held.figure, to) }
}

pub fn interrupt(pointer: Int) {
  if @drag?.pointer == pointer { cancel_drag() }
}

pub fn cancel_drag() { @drag = none }

pub fn set_job(rival: Rival, marks: Mate?) {
  playbook.set_up(setup.with_job(playbook.board.setup, rival, marks))
}

pub fn add(rival: Rival) {
  if pick(:rival(rival)) {
    playbook.set_up(setup.with_added(playbook.board.setup, rival))
  }
}

pub fn remove(rival: Rival) { playbook.set_up(setup.without(playbook.board.setup, rival)) }
