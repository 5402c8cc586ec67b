// Telling a tab that another has deleted the situation that it had open.
import json { Json }
import storage
import widgets/toasts

data Deletion is Json { id: Text, name: Text }

// These are saved until they're dismissed, since a browser may unload a tab that's out of sight.
live undismissed =
  storage.slot("deleted_while_open", List<Deletion>(), area: :session, shows_notice: false)

var told = Set<Text>()

pub action tell(id: Text, name: Text) {
  overlap if running

  if @told.has(id) { return }
  @told.add(id)

  @undismissed.change(all => if not all.any(it => it.id == id) { all.push(Deletion { id, name }) })
  message = "“{name}” was deleted in another tab."
  _ = await toasts.show_with_button(message, "OK", kind: :warning, duration: 0s)
  @undismissed.change(all => all.retain(it => it.id != id))
}

task tell_again {
  for it in copy @undismissed.value { tell(it.id, it.name) }
}
