#!/usr/bin/env -S python3 -B
"""On Back, Chromium restores the page as it was left, but with the tab's newest session storage.
A simulated tab loads the page afresh."""

from chromium import browser, matches

ANA = ".person[data-name=Ana]"


def lineup(tab):
    return tab.texts(".person")


def come_back_from(tab, address):
    tab.ask("window.wasLeft = true")
    tab.visit(address)
    tab.wait_until("document.body.innerText.includes('The shared play is on the field')")
    assert tab.open_title() == "Shadows"
    tab.go(-1)
    assert tab.ask("window.wasLeft"), "the page wasn't restored, so this tests nothing"


with browser() as chromium:
    tab = chromium.open_tab()
    warm_up = lineup(tab)
    tab.pick("Shadows")
    shadows = lineup(tab)
    tab.click("Use the coach’s play")
    chromium.call("Browser.grantPermissions",
                  permissions=["clipboardReadWrite", "clipboardSanitizedWrite"])
    tab.click("Share")
    tab.wait_until("document.body.innerText.includes('has been copied')")
    _, code = tab.ask("navigator.clipboard.readText()").split("#play=")

# A replay stays with its own situation.
with browser() as chromium:
    tab = chromium.open_tab()
    assert tab.run_to_end() == "Biscuit has it!"
    come_back_from(tab, f"/?play={code}")
    shown = (tab.open_title(), lineup(tab), tab.texts(".result h2"))
    assert shown == ("Warm-up", warm_up, ["Biscuit has it!"]), shown

    tab.go(1)
    shown = (tab.open_title(), lineup(tab), tab.texts(".result h2"))
    assert shown == ("Shadows", shadows, []), shown
    assert tab.run_to_end() == "Goal!" and tab.texts(".clock") == ["4.10 s"]
    assert "Cleo" in tab.texts(".result p")[0]
    assert tab.texts("[role=tab]:has(.won) .name") == ["Shadows"]

# So does setting up.
with browser() as chromium:
    tab = chromium.open_tab()
    tab.click("Copy this situation")
    tab.click("Set up")
    come_back_from(tab, f"/?fbclid=x#play={code}")
    shown = (tab.open_title(), lineup(tab), len(tab.texts(".setup")))
    assert shown == ("My situation 1", warm_up, 1), shown

    field = tab.ask("document.querySelector('.field').getBoundingClientRect().toJSON()")
    meter = field["width"] / 47.2
    for kind, across in [("mousePressed", 22), ("mouseMoved", 30), ("mouseReleased", 30)]:
        tab.mouse(kind, field["x"] + (across + 1.6) * meter, field["y"] + (26 + 3.2) * meter)
    tab.wait_until(f"{matches(ANA)}[0].getAttribute('transform') == 'translate(30,26)'")
    assert "Something went wrong" not in tab.texts("body")[0]

    tab.navigate("Page.reload")
    assert tab.open_title() == "My situation 1"

# A page that was away while its situation was deleted is told when it's restored.
with browser() as chromium:
    tab = chromium.open_tab()
    tab.click("Copy this situation")
    tab.click("Set up")
    tab.visit(f"/?play={code}")
    other = chromium.open_tab()
    other.pick("My situation 1")
    other.click("Delete")
    other.click("Delete it")
    tab.call("Page.bringToFront")
    tab.go(-1)
    tab.wait_until("document.body.innerText.includes('“My situation 1” was deleted in another')")
    assert (tab.open_title(), tab.texts(".setup")) == ("Warm-up", [])
