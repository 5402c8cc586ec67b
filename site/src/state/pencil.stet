// The stroke that's being drawn. The plan isn't changed until the stroke is finished.
import widgets/toasts
import ../rules/cast { Mate }
import ../rules/pitch { Point, distance }
import ../rules/plan { Orders, max_legs }
import ../rules/play { Play }
import ../rules/sketch
import ./playbook

// A press this close to a figure picks up the nearest.
pub const grab_radius = 2.4

// A stroke from a teammate redraws their run, and one from the grass adds a leg to it.
data Stroke { pointer: Int, is_new_leg: Bool, points: List<Point> }

var stroke: Stroke? = none

pub live is_drawing = @stroke is not none

// The play as it would be if the stroke ended now.
pub live draft = match @stroke {
  some(held) => Play {
    ..playbook.play,
    plan: playbook.play.plan.with_orders(playbook.selected, orders_after(held)),
  }
  none => playbook.play
}

fn orders_after(held: Stroke) -> Orders {
  if held.is_new_leg {
    sketch.extended(playbook.orders, playbook.start, held.points)
  } else {
    sketch.redrawn(playbook.orders, playbook.start, held.points)
  }
}

pub fn press(pointer: Int, at: Point) {
  if @stroke is some(held) and held.pointer != pointer { return }

  lineup = copy playbook.play.lineup
  if Mate.all.min_by(it => distance(lineup.start(it), at)) is some(mate)
      and distance(lineup.start(mate), at) <= grab_radius {
    playbook.select(mate)
    @stroke = Stroke { pointer, is_new_leg: false, points: [] }
  } else if playbook.orders.legs.size < max_legs {
    @stroke = Stroke { pointer, is_new_leg: true, points: [at] }
  } else {
    refuse_leg()
  }
}

fn refuse_leg() {
  toasts.show(
    "A run has {max_legs} legs at most. Drag from {playbook.selected.label} to redraw it."
  )
}

pub fn move_to(pointer: Int, at: Point) {
  start = copy playbook.start
  if edit @stroke is some(held) and held.pointer == pointer {
    // A tap that slips a little still only selects its player.
    has_moved = match held.points.last() {
      some(last) => distance(last, at) >= 0.3
      none => distance(start, at) > grab_radius + 0.5
    }

    if has_moved { held.points.push(at) }
  }
}

pub fn lift(pointer: Int) {
  if @stroke is some(held) and held.pointer == pointer {
    playbook.set_orders(orders_after(held))
    @stroke = none
  }
}

pub fn interrupt(pointer: Int) {
  if @stroke?.pointer == pointer { cancel() }
}

pub fn cancel() { @stroke = none }

pub fn nudge(step: Point) {
  playbook.set_orders(sketch.nudged(playbook.orders, playbook.start, step), adjustment: :nudge)
}

pub fn turn(step: Point) {
  playbook.set_orders(sketch.turned(playbook.orders, playbook.start, step), adjustment: :nudge)
}

pub fn begin_leg() {
  if playbook.orders.legs.size < max_legs {
    playbook.set_orders(sketch.with_new_leg(playbook.orders, playbook.start))
  } else {
    refuse_leg()
  }
}
