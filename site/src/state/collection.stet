// Opening a situation, and making, renaming and deleting situations of your own.
import unicode
import widgets/dialog
import widgets/toasts
import ../rules/situations { Board, Name, Situation }
import ./activity
import ./arranging
import ./boards
import ./current
import ./other_tabs
import ./shelf

// A typed place is taken first, or gets its reason, and the situation opens either way. If it's
// open already, or has been deleted, only a replay or a rehearsal ends.
pub fn open(chosen: Situation) {
  if chosen != current.situation { arranging.take_typed() }
  other_tabs.catch_up()
  if chosen != current.situation and boards.get(chosen) is not none {
    current.switch_to(chosen)
  } else {
    activity.rewind()
  }
}

pub fn copy_open() {
  if not arranging.take_typed() { return }

  board = copy current.board
  other_tabs.catch_up()
  name = situations.unused_name(shelf.ids.filter_map(id => shelf.get(id)?.name))
  if add(name, board) { toasts.show("This is your copy, “{name}”.", duration: 3s) }
}

// Opens the one that's just like this, or else adds it.
pub fn receive(name: Name, board: Board) {
  other_tabs.catch_up()
  if shelf.ids.first_where(
    id => shelf.get(id) is some(own) and own.name == name and own.board == board
  ) is some(id) {
    open(:own(id))
    toasts.show("You already have “{name}”, so here it is.")
  } else if add(name, board) {
    toasts.show("“{name}” has been added to your situations.")
  }
}

// Opens the new situation, or says why there's none.
fn add(name: Name, board: Board) -> Bool {
  id = shelf.add(name, board) else {
    toasts.show(
      "You can have {situations.max_own} situations of your own. Delete one to make room.",
      kind: :error,
    )
    return false
  }

  open(:own(id))
  true
}

pub fn rename(id: Str, typed: Str) {
  name = Name.of(unicode.trim(typed))
    else return toasts.show("A name has to have 1 to {situations.max_name_length} characters.")

  other_tabs.catch_up()
  shelf.change(id, own => own.name = name)
}

pub action delete(id: Text) {
  skip if running

  question = "Delete “{boards.title_of(:own(id))}”?"
  detail = "Its lineup, play and stars will go. This can’t be undone."
  if await dialog.confirm(question, detail, "Delete it", decline: "Keep it", is_destructive: true) {
    // A place that was typed goes with it, and needs no message.
    activity.start_afresh()
    open(:built_in(:warm_up))
    shelf.delete(id)
  }
}
