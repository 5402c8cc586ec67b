#!/usr/bin/env -S python3 -B
"""A real tab hears another's writes one at a time, which a simulated one doesn't."""

from chromium import browser

TOLD = "“My situation 1” was deleted in another tab."


def times_told(tab):
    return sum(TOLD in toast for toast in tab.texts(".toast"))


for under_way in [None, "Set up", "Run the play"]:
    with browser() as chromium:
        first = chromium.open_tab()
        first.click("Copy this situation")
        second = chromium.open_tab()
        warm_up = second.texts(".pass")
        second.pick("My situation 1")
        if under_way:
            second.click(under_way)
        third = chromium.open_tab()
        third.pick("Shadows")

        first.call("Page.bringToFront")
        first.click("Delete")
        first.click("Delete it")
        for tab in [second, third]:
            tab.wait_until("!document.querySelector('.own')")

        second.call("Page.bringToFront")
        second.settle()
        assert second.open_title() == "Warm-up" and second.texts(".pass") == warm_up
        assert [times_told(tab) for tab in [first, second, third]] == [0, 1, 0], under_way
