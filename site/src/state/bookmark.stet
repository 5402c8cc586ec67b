// The situation that this tab has open, for when the page is loaded again. Another page in the
// same tab can change it, so it's only where a page begins, and the page doesn't follow it.
import storage
import ../rules/scenarios { Scenario }
import ../rules/situations { Situation }
import ./deletions
import ./shelf

// The first of these counts only while the second names no situation that's still there.
live opened = storage.slot("situation", Scenario.warm_up, area: :session)
live opened_own = storage.slot("own_situation", "", area: :session)

live opened_name =
  storage.slot("own_situation_name", "Your situation", area: :session, shows_notice: false)

pub fn situation() -> Situation {
  id = @opened_own.value
  if shelf.get(id) is none { :built_in(@opened.value) } else { :own(id) }
}

// This starts before any `keeper`, which writes over what it reads.
task tell_of_deletion_while_unloaded {
  id = @opened_own.value
  if shelf.was_deleted(id) { deletions.tell(id, @opened_name.value) }
}

// Keeps the bookmark at the situation that's open.
pub helper keeper(open: Situation, title: Str) {
  task keep {
    restart on open, title

    loop {
      write(open, title)
      await Window.wait_for(["pageshow"])
      @opened.read_again()
      @opened_own.read_again()
    }
  }
}

// It writes only what has changed, so that a browser with no storage doesn't complain at each load.
fn write(open: Situation, title: Str) {
  scenario = if open is :built_in(it) { it } else { Scenario.warm_up }
  id = if open is :own(it) { it } else { "" }
  if @opened.value != scenario { @opened.set(scenario) }
  if @opened_own.value != id { @opened_own.set(id) }
  if open is :own(_) { @opened_name.set(title) }
}
