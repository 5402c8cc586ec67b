// The situations of your own that are kept in the browser. Each has a key of its own, and there's no
// list of them, so that neither damage to one nor a save of it can touch another.
import json
import page
import widgets/toasts
import ../rules/situations { Board, Name, Own }

pub const prefix = "own/"
const saved_prefix = "{prefix}saved/"

// `text` is what the browser had when this tab last looked. `own` is none if that can't be read, and
// is newer than it if there was no room for a save.
data Kept { text: Text?, own: Own? }

var kept = read_all(Map())

// Oldest first.
pub live ids = @kept.keys().filter(id => get(id) is not none).sorted_by(id => (get(id)?.made else panic("it's there"), id))

pub fn get(id: Str) -> Own? { @kept.get(id)?.own }

fn read_all(known: Map<Text, Kept>) -> Map<Text, Kept> {
  var found = known.filter((_, it) => it.text is none)
  for key in Storage.keys(:local) {
    id = key.strip_prefix(saved_prefix) else continue
    text = Storage.get(:local, key) else continue
    found[id] = if known.get(id) is some(it) and it.text == text { it } else { read_one(text) }
  }

  found
}

fn read_one(text: Str) -> Kept {
  Kept { text, own: json.decode_saved<Own>(text) catch _ { none } }
}

// Takes in what other tabs have saved. Returns false if there's nothing new.
pub fn read_again() -> Bool {
  found = read_all(@kept)
  if found == @kept { return false }

  @kept = found
  true
}

// Returns the new situation's id, or none if there's no room for another.
pub fn add(name: Name, board: Board) -> Text? {
  if @ids.size >= situations.max_own { return none }

  // It goes last even if the clock has been put back.
  now = Clock.now()
  made = if @ids.last() is some(last) and get(last) is some(newest) { max(now, newest.made + 1ms) } else { now }
  id = page.uuid()
  save(id, Own { name, made, board })
  id
}

// Does nothing to a situation that's gone, or that can't be read.
pub fn change(id: Str, make_change: fn(edit Own)) {
  var changed = copy get(id) else return
  make_change(edit changed)
  if changed != get(id) { save(id, changed) }
}

fn save(id: Str, own: Own) {
  text = json.encode(own)
  if Storage.set(:local, saved_prefix + id, text) {
    @kept[id] = Kept { text, own }
  } else {
    @kept[id] = Kept { text: @kept.get(id)?.text, own }
    toasts.show("Your changes couldn’t be saved on this device.", kind: :error)
  }
}
