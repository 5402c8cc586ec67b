// What the pointer and the keys do on the field.
import widgets/toasts
import ../rules/pitch { Point, point }
import ../state/activity
import ../state/arranging
import ../state/gesture
import ../state/pencil
import ./shapes

// An event has pixels on the screen, and the field may be drawn at any size.
fn place_of(event: PointerEvent) -> Point {
  point(shapes.left, shapes.top) + point(event.x, event.y) * (shapes.width / max(event.width, 1.0))
}

pub fn press(event: PointerEvent) {
  if event.button != 0 or gesture.ignores(event.id) { return }

  match activity.mode {
    :drawing => pencil.press(event.id, place_of(event))
    :setting_up(_) => arranging.press(event.id, place_of(event))

    // A finger on the replay is probably scrolling, and needs no hint.
    :watching(_) => if not event.touch {
      toasts.show("This is the replay. Press “Edit the play” to draw.", duration: 3s)
    }
  }
}

pub fn move(event: PointerEvent) {
  if gesture.ignores(event.id) { return }

  match gesture.held {
    some(:stroke(stroke)) => pencil.move(stroke, place_of(event))
    some(:drag(drag)) => arranging.move(drag, place_of(event))
    none => {}
  }
}

pub fn lift(event: PointerEvent) {
  if gesture.ignores(event.id) { return }

  lifted = copy gesture.held else return
  gesture.drop()
  match lifted {
    :stroke(stroke) => pencil.lift(stroke)
    :drag(drag) => arranging.lift(drag)
  }
}

pub fn cancel(event: PointerEvent) {
  if not gesture.ignores(event.id) { gesture.drop() }
}

table arrow_step(key: Str) -> Point? {
  "ArrowLeft"  => point(-1.0, 0.0)
  "ArrowRight" => point(1.0, 0.0)
  "ArrowUp"    => point(0.0, -1.0)
  "ArrowDown"  => point(0.0, 1.0)
  else         => none
}

pub fn press_key(event: KeyEvent) {
  if event.alt or event.ctrl or event.meta { return }

  match (activity.mode, arrow_step(event.key)) {
    (:drawing, some(step)) => {
      event.prevent_default()
      if event.shift { pencil.turn(step) } else { pencil.nudge(step) }
    }
    (:drawing, none) if event.key == "Enter" => pencil.begin_leg()
    (:setting_up(_), some(step)) => {
      event.prevent_default()
      arranging.nudge(if event.shift { step / 10.0 } else { step })
    }
    else => {}
  }
}
