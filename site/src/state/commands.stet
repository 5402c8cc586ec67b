// The keyboard's shortcuts, and the help that lists them.
import widgets/shortcuts { Command }
import ../rules/cast { Mate }
import ./activity
import ./arranging
import ./gesture
import ./playback
import ./playbook

pub table Shortcut | label: Str                           | keys: Str {
  run_or_edit      | "Run the play, or edit it"           | "r"
  play_or_pause    | "Play or pause the replay"           | "p"
  next_mate        | "Select the next teammate or figure" | "n"
  drop_stroke      | "Drop the line or the drag"          | "escape"
  undo             | "Undo"                               | "mod+z"
  redo             | "Redo"                               | "mod+shift+z"
  help             | "How to play"                        | "?"
}

pub var shows_help = false
var listener = shortcuts.Listener()

pub live all = Shortcut.all.map(id => Command { id, label: id.label, keys: id.keys })

pub fn set_shows_help(is_on: Bool) { @shows_help = is_on }

pub fn hear(key: KeyEvent) {
  shortcut = @listener.press(key, @all.filter(it => applies(it.id))) else return
  match shortcut {
    :run_or_edit => playback.run_or_edit()
    :play_or_pause => playback.play_or_pause()
    :next_mate if activity.is_setting_up => arranging.pick_next()
    :next_mate => activity.select(Mate.all[(Int(activity.selected) + 1) % Mate.all.size])
    :drop_stroke => activity.end_gestures()
    :undo => playbook.undo_change()
    :redo => playbook.redo_change()
    :help => @shows_help = true
  }
}

fn applies(shortcut: Shortcut) -> Bool {
  match shortcut {
    :run_or_edit | :help => true
    :play_or_pause => activity.is_watching
    :drop_stroke => gesture.is_under_way
    :next_mate | :undo | :redo => not activity.is_watching
  }
}
