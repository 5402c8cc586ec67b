// Setting up a situation of your own: the figure who's picked, and changes to the lineup.
import widgets/toasts
import ../rules/cast { Figure, Mate, Rival }
import ../rules/meters { TypedPlace }
import ../rules/pitch { Point, distance }
import ../rules/plan { Spot }
import ../rules/play { Play }
import ../rules/setup
import ./activity
import ./current
import ./gesture { Drag, grab_radius }
import ./history { Adjustment }
import ./other_tabs
import ./playbook

// A tap that slips less than this only picks its figure, and so costs no stars.
const slip = 0.6

// Those who are playing.
pub live figures = cast.figures.filter(it => current.board.setup.place(it) is not none)

// Undo or another tab can take the picked defender off.
pub live picked: Figure = match activity.mode {
  :setting_up(figure) if @figures.has(figure) => figure
  else => :mate(activity.selected)
}

// Where everyone is drawn. The lineup isn't changed until the drag is over, and only if it's fair.
live layout: setup.Layout = if gesture.held is some(:drag(drag)) and drag.to is some(to) {
  current.board.setup.with_place(drag.figure, to)
} else {
  current.board.setup
}

pub live draft = Play { lineup: @layout.lineup(), plan: current.board.plan }
live place = spot_of(@picked)

// What the two fields show.
pub live fields = activity.typed else TypedPlace.of(@place)

// A drag, a key, Undo or another tab has the last word on a figure that it moves.
task follow_the_figure {
  run while activity.is_setting_up
  restart on @picked, @place

  activity.set_typed(none)
}

fn spot_of(figure: Figure) -> Spot {
  @layout.place(figure) else panic("that figure isn't playing")
}

pub fn begin() {
  activity.rewind()
  activity.enter(:setting_up(:mate(activity.selected)))
}

// Goes back to drawing, unless there's a typed place that can't be taken.
pub fn try_to_finish() -> ignorable Bool {
  if not take_typed() { return false }

  activity.enter(:drawing)
  true
}

// Picks the figure, unless another has a typed place that can't be taken.
pub fn try_to_pick(figure: Figure) -> ignorable Bool {
  if figure != @picked and not take_typed() { return false }

  activity.set_picked(figure)
  true
}

pub fn pick_next() {
  try_to_pick(@figures[((@figures.find(@picked) else 0) + 1) % @figures.size])
}

// Moves the picked figure to any place that's been typed, or else says why not and returns false.
// The two numbers are taken together, since the place halfway between might not be fair.
pub fn take_typed() -> ignorable Bool {
  (figure, typed) = (copy @picked, copy activity.typed else return true)
  if other_tabs.catch_up() == :loss or @picked != figure { return false }

  to = typed.spot() catch misfit {
    toasts.show(misfit.reason)
    return false
  }

  activity.set_typed(none)
  move_figure(figure, to)
  current.board.setup.place(figure) == to
}

fn move_figure(figure: Figure, to: Spot, adjustment: Adjustment? = none) {
  moved = setup.checked(current.board.setup.with_place(figure, to)) catch clash {
    return toasts.show(clash.reason())
  }

  playbook.set_up(moved, adjustment)
}

pub fn nudge(step: Point) {
  gesture.drop()
  move_figure(@picked, Spot.nearest(@place.point() + step), adjustment: :place)
}

pub fn press(pointer: Int, at: Point) {
  figure = @figures.min_by(it => distance(spot_of(it).point(), at)) else return
  offset = spot_of(figure).point() - at
  if offset.length() > grab_radius or not try_to_pick(figure) { return }

  gesture.begin(pointer, :drag(Drag { figure, pressed: at, offset }))
}

pub fn move(drag: Drag, at: Point) {
  has_moved = drag.to is not none or distance(drag.pressed, at) >= slip
  if has_moved {
    gesture.update(:drag(Drag { ..drag, to: Spot.nearest(at + drag.offset) }))
  }
}

pub fn lift(drag: Drag) {
  if drag.to is some(to) { move_figure(drag.figure, to) }
}

pub fn set_job(rival: Rival, marks: Mate?) {
  playbook.set_up(setup.with_job(current.board.setup, rival, marks))
}

pub fn add(rival: Rival) {
  if try_to_pick(:rival(rival)) {
    playbook.set_up(setup.with_added(current.board.setup, rival))
  }
}

pub fn remove(rival: Rival) { playbook.set_up(setup.without(current.board.setup, rival)) }
