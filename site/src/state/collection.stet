// Making situations of your own.
import widgets/toasts
import ../rules/situations { Board, Name }
import ./playback
import ./playbook
import ./shelf

pub fn copy_open() {
  board = copy playbook.board
  playbook.catch_up()
  name = situations.unused_name(shelf.ids.filter_map(id => shelf.get(id)?.name))
  if add(name, board) { toasts.show("This is your copy, “{name}”.", duration: 3s) }
}

// Opens the new situation, or says why there's none.
fn add(name: Name, board: Board) -> Bool {
  id = shelf.add(name, board) else {
    toasts.show(
      "You can have {situations.max_own} situations of your own. Delete one to make room.",
      kind: :error,
    )
    return false
  }

  playback.go_to(:own(id))
  true
}
