// Setting up a situation of your own: the figure that's selected, and changes to the lineup.
import widgets/toasts
import ../rules/cast { Figure, Mate, Rival }
import ../rules/meters { Entry }
import ../rules/pitch { Point, distance }
import ../rules/plan { Spot }
import ../rules/play { Play }
import ../rules/setup
import ./gesture { Drag, grab_radius }
import ./history { Adjustment }
import ./playback
import ./playbook

// A tap that slips less than this only selects its figure, and so costs no stars.
const slip = 0.6

pub var is_on = false

// The six can never be set up.
tested claim if @is_on { playbook.situation is :own(_) }

var picked = Figure.mate(:ana)

// What's been typed for the selected figure's place, and not yet taken.
var typed: Entry? = none

// Those who are playing.
pub live figures = cast.figures.filter(it => playbook.board.setup.place(it) is not none)

// Undo or another tab can take the picked defender off.
pub live selected = if @figures.has(@picked) { @picked } else { Figure.mate(playbook.selected) }

// Where everyone is drawn. The lineup isn't changed until the drag is over, and only if it's fair.
live layout: setup.Layout = if gesture.held is some(:drag(drag)) and drag.to is some(to) {
  playbook.board.setup.with_place(drag.figure, to)
} else {
  playbook.board.setup
}

pub live draft = Play { lineup: @layout.lineup(), plan: playbook.board.plan }
live place = spot_of(@selected)

// What the two fields show.
pub live entry = @typed else Entry.of(@place)

// A drag, a key, Undo or another tab has the last word on a figure that it moves.
task follow_the_figure {
  restart on @selected, @place

  @typed = none
}

fn spot_of(figure: Figure) -> Spot {
  @layout.place(figure) else panic("that figure isn't playing")
}

pub fn begin() {
  playback.leave()
  select(:mate(playbook.selected))
  @is_on = true
}

// Returns false if setting up has to go on.
pub fn finish() -> ignorable Bool {
  if not take_typed() { return false }

  end()
  true
}

pub fn end() {
  playbook.end_gestures()
  @typed = none
  @is_on = false
}

// Returns false if the figure that's selected has to stay so.
pub fn pick(figure: Figure) -> ignorable Bool {
  if figure != @selected and not take_typed() { return false }

  select(figure)
  true
}

fn select(figure: Figure) {
  if figure is :mate(mate) { playbook.select(mate) } else { playbook.end_gestures() }
  @picked = figure
}

pub fn select_next() {
  pick(@figures[((@figures.find(@selected) else 0) + 1) % @figures.size])
}

pub fn set_typed(entry: Entry) { @typed = entry }

// Moves the selected figure to any place that's been typed, or else says why not and returns false.
// The two numbers are taken together, since the place halfway between might not be fair.
pub fn take_typed() -> ignorable Bool {
  (figure, entered) = (copy @selected, copy @typed else return true)
  if playbook.catch_up() == :loss or @selected != figure { return false }

  to = entered.spot() catch misfit {
    toasts.show(misfit.reason)
    return false
  }

  @typed = none
  move_figure(figure, to)
  playbook.board.setup.place(figure) == to
}

fn move_figure(figure: Figure, to: Spot, adjustment: Adjustment? = none) {
  moved = setup.checked(playbook.board.setup.with_place(figure, to)) catch clash {
    return toasts.show(clash.reason())
  }

  playbook.set_up(moved, adjustment)
}

pub fn nudge(step: Point) {
  gesture.drop()
  move_figure(@selected, Spot.nearest(@place.point() + step), adjustment: :place)
}

pub fn press(pointer: Int, at: Point) {
  figure = @figures.min_by(it => distance(spot_of(it).point(), at)) else return
  offset = spot_of(figure).point() - at
  if offset.length() > grab_radius or not pick(figure) { return }

  gesture.begin(pointer, :drag(Drag { figure, pressed: at, offset }))
}

pub fn move(drag: Drag, at: Point) {
  has_moved = drag.to is not none or distance(drag.pressed, at) >= slip
  if has_moved {
    gesture.update(:drag(Drag { ..drag, to: Spot.nearest(at + drag.offset) }))
  }
}

pub fn lift(drag: Drag) {
  if drag.to is some(to) { move_figure(drag.figure, to) }
}

pub fn set_job(rival: Rival, marks: Mate?) {
  playbook.set_up(setup.with_job(playbook.board.setup, rival, marks))
}

pub fn add(rival: Rival) {
  if pick(:rival(rival)) {
    playbook.set_up(setup.with_added(playbook.board.setup, rival))
  }
}

pub fn remove(rival: Rival) { playbook.set_up(setup.without(playbook.board.setup, rival)) }
