// Catching up with what other tabs have saved. A tab that's frozen doesn't hear of their saves, so
// whatever is about to save, or to open a situation, catches up first.
import storage
import ./activity
import ./boards
import ./current
import ./deletions
import ./shelf

// What a tab had missed about its open situation: nothing, a `change` to the board, or the `loss`
// of the situation, which opens Warm-up in its place.
pub type Missed = nothing | change | loss

// The plays of the six are in slots, which hear other tabs by themselves.
live listener = storage.watch(shelf.prefix, on.outside_change: catch_up())

pub fn catch_up() -> ignorable Missed {
  (title, before) = (copy current.title, copy current.board)
  boards.read_again()

  if current.situation is :own(id) and shelf.get(id) is none {
    if not shelf.is_damaged(id) { deletions.tell(id, title) }
    current.switch_to(:built_in(:warm_up))
    return :loss
  }

  if current.board.setup != before.setup { activity.rewind() }
  if current.board == before { :nothing } else { :change }
}
