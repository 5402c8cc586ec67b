#!/usr/bin/env -S python3 -B
"""The play-by-play can be read with the browser's font enlarged, which a page test can't set."""

from chromium import browser, matches


def set_screen(tab, font, width, height):
    tab.call("Page.setFontSizes", fontSizes={"standard": font})
    tab.resize(width, height)
    tab.settle()
    assert tab.ask("getComputedStyle(document.documentElement).fontSize") == f"{font}px"


def check_height(tab, case):
    shown, whole = tab.ask(f"{matches('.entries')}.map(it => [it.clientHeight, it.scrollHeight])")[0]
    assert whole > 0 and shown >= min(150, whole), f"{case}: {shown} px of {whole}"


def pick_each_line(tab):
    for i, time in enumerate(tab.texts(".entry .time")):
        tab.skip_to_end()
        tab.press(f"{matches('.entry button')}[{i}]")
        assert tab.texts(".clock") == [time]


with browser() as chromium:
    tab = chromium.open_tab()
    tab.pick("Parked bus")
    tab.click("Use the coach’s play")
    tab.click("Dismiss")

    for font in [20, 24]:
        for width, height in [(1366, 625), (1280, 600)]:
            set_screen(tab, font, width, height)
            for title in ["Warm-up", "Parked bus"]:
                tab.pick(title)
                tab.run_to_end()
                check_height(tab, (title, font, width, height))
                pick_each_line(tab)

    # Any font, in windows on both sides of each change of layout, with or without a row of your own.
    for title in ["Warm-up", "Parked bus", "My situation 1"]:
        if title == "My situation 1":
            tab.click("Edit the play")
            tab.click("Copy this situation")
        tab.pick(title)
        tab.run_to_end()
        for font in range(16, 25):
            for width in [360, 900, 901, 1366, 1920]:
                for height in [320, 600, 800, 1080]:
                    set_screen(tab, font, width, height)
                    check_height(tab, (title, font, width, height))
