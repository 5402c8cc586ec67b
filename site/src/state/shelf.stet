// The situations of your own that are kept in the browser. Each has a key of its own, and there's
// no list of them, so that neither damage to one nor a save of it can touch another.
import json { Json }
import page
import storage
import widgets/toasts
import ../rules/situations { Board, Name, Own }

pub const prefix = "own/"
const saved_prefix = "{prefix}saved/"

// A deleted situation leaves a mark, which outranks a save that another tab made at the same
// instant.
const deleted_prefix = "{prefix}deleted/"

// `text` is what the browser had when this tab last looked. `own` is none if that can't be read,
// and is newer than it if there was no room for a save.
data Kept { text: Text?, own: Own? }

var kept = read_all(Map())

// The unreadable ones that someone has asked not to be reminded of.
data Muted is Json { ids: List<Text> = [] }

live muted = storage.slot("own_written_off", Muted {})

live damaged = @kept.filter((id, it) => it.own is none and not @muted.value.ids.has(id)).keys()

// Oldest first.
pub live ids = @kept.keys()
  .filter(id => get(id) is not none)
  .sorted_by(id => (get(id)?.made else panic("it's there"), id))

pub fn get(id: Str) -> Own? { @kept.get(id)?.own }

pub fn is_damaged(id: Str) -> Bool { @kept.get(id) is some(it) and it.own is none }

fn read_all(known: Map<Text, Kept>) -> Map<Text, Kept> {
  var found = known.filter((_, it) => it.text is none)
  for key in Storage.keys(:local) {
    id = key.strip_prefix(saved_prefix) else continue
    if was_deleted(id) { continue }
    text = Storage.get(:local, key) else continue
    found[id] = if known.get(id) is some(it) and it.text == text { it } else { read_one(text) }
  }

  found
}

pub fn was_deleted(id: Str) -> Bool { Storage.get(:local, deleted_prefix + id) is not none }

fn read_one(text: Str) -> Kept {
  Kept { text, own: json.decode_saved<Own>(text) catch _ { none } }
}

// Takes in what other tabs have saved. Returns false if there's nothing new.
pub fn read_again() -> Bool {
  found = read_all(@kept)
  if found == @kept { return false }

  @kept = found
  true
}

// Returns the new situation's id, or none if there's no room for another.
pub fn add(name: Name, board: Board) -> Text? {
  if @ids.size >= situations.max_own { return none }

  // It goes last even if the clock has been put back.
  now = Clock.now()
  made = if @ids.last() is some(last) and get(last) is some(newest) {
    max(now, newest.made + 1ms)
  } else {
    now
  }

  id = page.uuid()
  save(id, Own { name, made, board })
  id
}

// Does nothing to a situation that's gone, or that can't be read.
pub fn change(id: Str, make_change: fn(edit Own)) {
  var changed = copy get(id) else return
  make_change(edit changed)
  if changed != get(id) { save(id, changed) }
}

pub fn delete(id: Str) {
  // Other tabs may look between two writes, so the mark comes first if there's room for it.
  is_marked = Storage.set(:local, deleted_prefix + id, "yes")
  _ = Storage.set(:local, saved_prefix + id, none)
  if not is_marked { _ = Storage.set(:local, deleted_prefix + id, "yes") }
  @kept.retain((other, _) => other != id)
}

fn save(id: Str, own: Own) {
  text = json.encode(own)
  if Storage.set(:local, saved_prefix + id, text) {
    @kept[id] = Kept { text, own }
  } else {
    @kept[id] = Kept { text: @kept.get(id)?.text, own }
    report_failed_save()
  }
}

// A slider saves at every step, and one message at a time is enough.
action report_failed_save() {
  skip if running

  toasts.show("Your changes couldn’t be saved on this device.", kind: :error, duration: 5s)
  await sleep(5s)
}

// The message stays until it's dismissed, since the tab may have opened in the background.
task report_damage {
  restart on @damaged

  lost = copy @damaged
  if lost.is_empty() { return }

  message = if lost.size == 1 {
    "One of your situations couldn’t be read, so it’s been left out."
  } else {
    "{lost.size} of your situations couldn’t be read, so they’ve been left out."
  }

  if await toasts.show_with_button(message, "Don’t remind me", kind: :error, duration: 0s) {
    @muted.change(it => it.ids.extend(lost))
  }
}
