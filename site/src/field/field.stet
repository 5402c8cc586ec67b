import widgets/toasts
import ../rules/pitch { Point, point }
import ../state/arranging
import ../state/pencil
import ../state/playback
import ../state/playbook
import ./action { Action }
import ./chalkboard { Chalkboard }
import ./park
import ./shading { Shading }
import ./shapes

live is_editing = playback.watched is none

// An event has pixels on the screen, and the field may be drawn at any size.
fn place_of(event: PointerEvent) -> Point {
  point(shapes.left, shapes.top) + point(event.x, event.y) * (shapes.width / max(event.width, 1.0))
}

// During a replay, a finger on the field is probably scrolling, and needs no hint.
fn press(event: PointerEvent) {
  if arranging.is_on {
    arranging.press(event.id, place_of(event))
  } else if @is_editing {
    pencil.press(event.id, place_of(event))
  } else if not event.touch {
    toasts.show("This is the replay. Press “Edit the play” to draw.", duration: 3s)
  }
}

fn move(event: PointerEvent) {
  if arranging.is_on {
    arranging.drag_to(event.id, place_of(event))
  } else {
    pencil.move_to(event.id, place_of(event))
  }
}

table arrow_step(key: Str) -> Point? {
  "ArrowLeft"  => point(-1.0, 0.0)
  "ArrowRight" => point(1.0, 0.0)
  "ArrowUp"    => point(0.0, -1.0)
  "ArrowDown"  => point(0.0, 1.0)
  else         => none
}

fn draw_by_key(event: KeyEvent) {
  if event.alt or event.ctrl or event.meta { return }

  if arrow_step(event.key) is some(step) {
    event.prevent_default()
    if arranging.is_on {
      arranging.nudge(if event.shift { step / 10.0 } else { step })
    } else if event.shift {
      pencil.turn(step)
    } else {
      pencil.nudge(step)
    }
  } else if event.key == "Enter" and not arranging.is_on {
    pencil.begin_leg()
  }
}

pub view Field() {
  <svg
    class="field"
    class.editing={@is_editing}
    class.arranging={arranging.is_on}
    viewBox="{shapes.left} {shapes.top} {shapes.width} {shapes.height}"
    role="application"
    aria-label="The field"
    tabindex="0"
    on.pointerdown={if event.button == 0 { press(event) }}
    on.pointermove={move(event)}
    on.pointerup={if arranging.is_on { arranging.lift(event.id) } else { pencil.lift(event.id) }}
    on.pointercancel={
      if arranging.is_on { arranging.interrupt(event.id) } else { pencil.interrupt(event.id) }
    }
    on.keydown={if @is_editing { draw_by_key(event) }}
  >
    <park.Grass/>
    if playback.is_shaded and playback.patches is some(patches) { <Shading patches={patches}/> }
    <park.Markings/>
    if playback.watched is some(replay) {
      <Action game={replay.at(playback.clock)} look={replay.look_at(playback.tick)}/>
    } else if arranging.is_on {
      <Chalkboard play={arranging.draft} selected={arranging.selected} tick={playback.tick}/>
    } else {
      <Chalkboard play={pencil.draft} selected={:mate(playbook.selected)} tick={playback.tick}/>
    }
  </svg>
}
