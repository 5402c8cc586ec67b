import test_tabs { css }
import ../steps { outcome, pick_tab, with_copy_of }

with test_tabs

type UnderWay = replay | setting_up | question | nothing

// A page that's restored on Back reads the tab's storage again, as it does at a "storage" event.
test "whatever another page in this tab has opened, this one goes on with what it had" {
  set_time_limit(2m)
  tab = with_copy_of("The wall")
  of_another = tab.stored(:session, "own_situation")
  pick_tab(tab, "Good boy")
  under_way = each(UnderWay.all)
  if under_way == :setting_up or each(false, true) { tab.click("Copy this situation") }
  tab.type("Holds it first", "7")
  match under_way {
    :nothing => {}
    :replay => _ = outcome(tab)
    :question => tab.click("Start over")
    :setting_up => tab.click("Set up")
  }

  before = tab.screen()
  tab.store(:session, "situation", `"shadows"`)
  for own in [some(Text(`""`)), of_another, none] {
    tab.store(:session, "own_situation", own)
    tab.fire_event(css(if under_way == :question { "dialog" } else { "body" }), "storage")
    expect tab.screen() == before
  }
}
