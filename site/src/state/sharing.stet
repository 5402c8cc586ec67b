// Sending a play as a link, and opening one.
import browser { window }
import router
import widgets/toasts
import ../rules/coach
import ../rules/link { SharedPlay }
import ./playback
import ./playbook

pub action copy_link() {
  skip if running

  // What follows a "#" isn't sent to the host, which might refuse an address this long.
  :built_in(scenario) = playbook.situation else return
  code = link.encode(SharedPlay { scenario, plan: playbook.play.plan })
  if await Clipboard.write("{window.location.origin}/#play={code}") {
    toasts.show("A link to this play has been copied.", kind: :success)
  } else {
    toasts.show("This browser wouldn’t copy the link.", kind: :error)
  }
}

task open_link {
  // Pasting a link into an open tab changes the fragment, and doesn't load the page again.
  restart on router.fragment()

  // Older links have the play in their query.
  fragment = router.fragment()
  code = fragment.strip_prefix("play=") else router.query("play") else return

  // Otherwise a reload would bring the link's play back over any changes.
  router.replace("/")
  if link.decode(code) is some(play) {
    receive(play)
  } else {
    toasts.show("That link’s play couldn’t be read.", kind: :error)
  }
}

// This is an action so that it outlasts the task, which starts again as the address is cleaned.
action receive(play: SharedPlay) {
  restart if running

  // A dialog takes a pasted link for Back, which declines it. So that event has to be over first.
  await sleep(0s)
  playback.go_to(:built_in(play.scenario))
  expendable = [coach.opening_plan(play.scenario), play.plan]
  if await playbook.replace_plan(play.plan, expendable, "Open this shared play?", "Open it") {
    toasts.show("The shared play is on the field. Run it!")
  }
}
