// Sending a play or a situation as a link, and opening one.
import browser { window }
import router
import widgets/toasts
import ../rules/coach
import ../rules/link { SharedPlay, SharedSituation }
import ../rules/setup
import ../rules/situations { Board }
import ./collection
import ./current
import ./playbook
import ./shelf

pub action copy_link() {
  skip if running

  board = copy current.board
  (kind, code) = match current.situation {
    :built_in(scenario) => ("play", link.encode_play(SharedPlay { scenario, plan: board.plan }))
    :own(id) => {
      name = shelf.get(id)?.name else panic("the open situation is always there")
      (
        "situation",
        link.encode_situation(SharedSituation { name, lineup: board.setup, plan: board.plan }),
      )
    }
  }

  // What follows a "#" isn't sent to the host, which might refuse an address this long.
  if await Clipboard.write("{window.location.origin}/#{kind}={code}") {
    toasts.show("A link to this {kind} has been copied.", kind: :success)
  } else {
    toasts.show("This browser wouldn’t copy the link.", kind: :error)
  }
}

task open_link {
  // Pasting a link into an open tab changes the fragment, and doesn't load the page again.
  restart on router.fragment()

  fragment = router.fragment()
  if fragment.strip_prefix("situation=") is some(code) {
    router.replace("/")
    return receive_situation(code)
  }

  // Older links have the play in their query.
  code = fragment.strip_prefix("play=") else router.query("play") else return

  // Otherwise a reload would bring the link's play back over any changes.
  router.replace("/")
  if link.decode_play(code) is some(play) {
    receive(play)
  } else {
    toasts.show("That link’s play couldn’t be read.", kind: :error)
  }
}

fn receive_situation(code: Str) {
  shared = link.decode_situation(code)
    else return toasts.show("That link’s situation couldn’t be read.", kind: :error)

  fair = setup.checked(shared.lineup) catch clash {
    return toasts.show("That link’s start isn’t fair. {clash.reason()}", kind: :error)
  }

  collection.receive(shared.name, Board { setup: fair, plan: shared.plan })
}

// This is an action so that it outlasts the task, which starts again as the address is cleaned.
action receive(play: SharedPlay) {
  restart if running

  // A dialog takes a pasted link for Back, which declines it. So that event has to be over first.
  await sleep(0s)
  collection.open(:built_in(play.scenario))
  expendable = [coach.opening_plan(play.scenario), play.plan]
  if await playbook.replace_plan(play.plan, expendable, "Open this shared play?", "Open it") {
    toasts.show("The shared play is on the field. Run it!")
  }
}
