// Setting up a situation of your own: the figure that's selected, and changes to the lineup.
import widgets/toasts
import ../rules/cast { Figure, Mate, Rival }
import ../rules/pitch { Point, distance }
import ../rules/plan { Spot }
import ../rules/play { Play }
import ../rules/setup
import ./pencil
import ./playback
import ./playbook { Adjustment }

// A tap that slips less than this only selects its figure, and so costs no stars.
const slip = 0.6

// The figure keeps its `offset` from the pointer. `to` is none until the pointer has really moved.
data Drag { pointer: Int, figure: Figure, pressed: Point, offset: Point, to: Spot? = none }

pub var is_on = false

// The six can never be set up.
tested claim if @is_on { playbook.situation is :own(_) }

var picked = Figure.mate(:ana)
var drag: Drag? = none

pub live is_dragging = @drag is not none

// Those who are playing.
pub live figures = cast.figures.filter(it => playbook.board.setup.place(it) is not none)

// Undo or another tab can take the picked defender off.
pub live selected = if @figures.has(@picked) { @picked } else { Figure.mate(playbook.selected) }

// Where everyone is drawn. The lineup isn't changed until the drag is over, and only if it's fair.
live layout: setup.Layout = if @drag is some(held) and held.to is some(to) {
  playbook.board.setup.with_place(held.figure, to)
} else {
  playbook.board.setup
}

pub live draft = Play { lineup: @layout.lineup(), plan: playbook.board.plan }
pub live place = spot_of(@selected)

fn spot_of(figure: Figure) -> Spot {
  @layout.place(figure) else panic("that figure isn't playing")
}

pub fn begin() {
  playback.leave()
  select(:mate(playbook.selected))
  @is_on = true
}

pub fn end() {
  playbook.end_gestures()
  @is_on = false
}

pub fn select(figure: Figure) {
  if figure is :mate(mate) { playbook.select(mate) } else { playbook.end_gestures() }
  @picked = figure
}

pub fn select_next() {
  select(@figures[((@figures.find(@selected) else 0) + 1) % @figures.size])
}

pub fn move(figure: Figure, to: Spot, adjustment: Adjustment? = none) {
  moved = setup.checked(playbook.board.setup.with_place(figure, to)) catch clash {
    return toasts.show(clash.reason())
  }

  playbook.set_up(moved, adjustment)
}

pub fn nudge(step: Point) {
  cancel_drag()
  move(@selected, Spot.nearest(@place.point() + step), adjustment: :place)
}

pub fn press(pointer: Int, at: Point) {
  if @drag is some(held) and held.pointer != pointer { return }

  figure = @figures.min_by(it => distance(spot_of(it).point(), at)) else return
  offset = spot_of(figure).point() - at
  if offset.length() > pencil.grab_radius { return }

  select(figure)
  @drag = Drag { pointer, figure, pressed: at, offset }
}

pub fn drag_to(pointer: Int, at: Point) {
  if edit @drag is some(held) and held.pointer == pointer {
    has_moved = held.to is not none or distance(held.pressed, at) >= slip
    if has_moved { held.to = Spot.nearest(at + held.offset) }
  }
}

pub fn lift(pointer: Int) {
  held = copy @drag else return
  if held.pointer != pointer { return }

  cancel_drag()
  if held.to is some(to) { move(held.figure, to) }
}

pub fn interrupt(pointer: Int) {
  if @drag?.pointer == pointer { cancel_drag() }
}

pub fn cancel_drag() { @drag = none }

pub fn set_job(rival: Rival, marks: Mate?) {
  playbook.set_up(setup.with_job(playbook.board.setup, rival, marks))
}

pub fn add(rival: Rival) {
  select(:rival(rival))
  playbook.set_up(setup.with_added(playbook.board.setup, rival))
}

pub fn remove(rival: Rival) { playbook.set_up(setup.without(playbook.board.setup, rival)) }
