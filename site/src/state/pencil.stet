// Drawing the selected teammate's run, with the pointer or the keys.
import widgets/toasts
import ../rules/cast { Mate }
import ../rules/pitch { Point, distance }
import ../rules/plan { Orders, max_legs }
import ../rules/play { Play }
import ../rules/sketch
import ./activity
import ./current
import ./gesture { Stroke, grab_radius }
import ./playbook

// The play as it would be if the stroke ended now.
pub live draft = match gesture.held {
  some(:stroke(stroke)) => Play {
    ..current.play,
    plan: current.play.plan.with_orders(activity.selected, orders_after(stroke)),
  }
  else => current.play
}

fn orders_after(stroke: Stroke) -> Orders {
  if stroke.is_new_leg {
    sketch.extended(playbook.orders, playbook.start, stroke.points)
  } else {
    sketch.redrawn(playbook.orders, playbook.start, stroke.points)
  }
}

pub fn press(pointer: Int, at: Point) {
  lineup = copy current.play.lineup
  if Mate.all.min_by(it => distance(lineup.start(it), at)) is some(mate)
      and distance(lineup.start(mate), at) <= grab_radius {
    activity.select(mate)
    gesture.begin(pointer, :stroke(Stroke { is_new_leg: false, points: [] }))
  } else if playbook.orders.legs.size < max_legs {
    gesture.begin(pointer, :stroke(Stroke { is_new_leg: true, points: [at] }))
  } else {
    refuse_leg()
  }
}

fn refuse_leg() {
  toasts.show(
    "A run has {max_legs} legs at most. Drag from {activity.selected.label} to redraw it."
  )
}

pub fn move(stroke: Stroke, at: Point) {
  // A tap that slips a little still only selects its player.
  has_moved = match stroke.points.last() {
    some(last) => distance(last, at) >= 0.3
    none => distance(playbook.start, at) > grab_radius + 0.5
  }

  if has_moved {
    gesture.update(:stroke(Stroke { ..stroke, points: stroke.points + [at] }))
  }
}

pub fn lift(stroke: Stroke) { playbook.set_orders(orders_after(stroke)) }

pub fn nudge(step: Point) {
  playbook.set_orders(sketch.nudged(playbook.orders, playbook.start, step), adjustment: :nudge)
}

pub fn turn(step: Point) {
  playbook.set_orders(sketch.turned(playbook.orders, playbook.start, step), adjustment: :nudge)
}

pub fn begin_leg() {
  if playbook.orders.legs.size < max_legs {
    playbook.set_orders(sketch.with_new_leg(playbook.orders, playbook.start))
  } else {
    refuse_leg()
  }
}
