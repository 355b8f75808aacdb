#!/usr/bin/env -S python3 -B
"""Checks that every screen and dialog fits, by the rules in fit.js, with touch and with a mouse.

Unlike a page test's window, this one grows with a page that's too wide, as a phone's does, and with
a mouse it has a scrollbar.
"""
import json, pathlib, sys
from chromium import choose, go_to, open_site

# The narrowest screen, some phones either way up, and both sides of each width where the styles change.
WIDTHS = [320, 359, 360, 375, 412, 640, 641, 768, 769, 1023, 1024, 1120, 1121, 1280]
SIZES = [(width, 740) for width in WIDTHS] + [(568, 320), (844, 390)]
DIALOG_SIZES = [(320, 740), (568, 320), (769, 740)]

# Names have no limit, and needn't have a space to break at.
LONG = "Llanfairpwllgwyngyllgogerychwyrndrobwllllantysiliogogogoch" * 3

misfits = []


def long_names():
    """A backup that also has chains, suggestions, and many pages of everything."""
    places = [f"{LONG} {i}" for i in range(300)]
    entries = [{
        "id": f"d{i}",
        "delay": {
            "start": 29_000_000 + 7 * i, "place": places[i // 4], "train": f"{LONG} {i // 4}",
            "minutes": 1440 if i % 4 else 2, "fault": None if i % 4 else "crowding", "driver": LONG, "note": LONG,
        },
        "causes": [f"d{i - 1}"] if i % 4 == 1 else [],
    } for i in range(1200)]
    lines = [{"name": f"{LONG} {i}", "color": "red", "stations": places[-12:]} for i in range(8)]
    return json.dumps({"network": {"lines": lines}, "entries": entries})


def large_figures():
    """A backup whose totals, and whose one place's knock-on, are in the tens of millions."""
    entries = [{
        "id": f"d{i}",
        "delay": {
            "start": 29_000_000 + i, "place": "Mill", "train": "1",
            "minutes": 1440 if i % 3 else 2, "fault": None if i % 3 else "doors",
        },
        "causes": [f"d{i - 1}"] if i % 3 == 1 else [],
    } for i in range(33_000)]
    return json.dumps({"network": {"lines": []}, "entries": entries})


def resize(tab, width, height, is_touch):
    tab.call("Emulation.setTouchEmulationEnabled", enabled=is_touch)
    tab.call("Emulation.setDeviceMetricsOverride", width=width, height=height, deviceScaleFactor=1, mobile=is_touch)
    tab.wait_for_paint()


def check(tab, scene, sizes, daybook):
    tab.run("document.getAnimations().forEach(it => it.finish())")
    for is_touch in [True, False]:
        for width, height in sizes:
            resize(tab, width, height, is_touch)
            if found := tab.run(f"misfits(...{json.dumps([width, height, is_touch, daybook])})"):
                misfits.append(f"{daybook}, {scene}, {width} by {height}, {'touch' if is_touch else 'mouse'}: {found}")


def open_a_delay(tab):
    go_to(tab, "Search")
    tab.click("tbody tr:nth-child(3) a")
    tab.wait_for("#detail")


def check_screens(tab, daybook):
    for screen in ["Daybook", "To explain", "Faults", "Hotspots", "Search", "Lines"]:
        if screen == "Daybook":
            open_a_delay(tab)
        else:
            go_to(tab, screen)
        tab.wait_for(".panel:not(.empty)")
        if "5" in tab.texts(".pagination-page"):
            tab.click(".pagination-page", "5")
        check(tab, screen, SIZES, daybook)


def check_dialog(tab, scene, daybook, opened="dialog"):
    """Checks the dialog or menu that's opening, and closes it."""
    tab.wait_for(opened)
    check(tab, scene, DIALOG_SIZES, daybook)
    for kind in ["keyDown", "keyUp"]:
        tab.call("Input.dispatchKeyEvent", type=kind, key="Escape", windowsVirtualKeyCode=27)
    tab.wait_for(f"body:not(:has({opened}))")


def check_dialogs(tab, daybook):
    tab.click("[aria-label='Daybook menu']")
    check_dialog(tab, "the menu", daybook, "[role=menu]")
    choose(tab, "Back up or restore")
    check_dialog(tab, "the backups", daybook)

    go_to(tab, "Search")
    for control in ["[aria-label='Filter by Place']", "[data-column-chooser]"]:
        tab.click(control)
        check_dialog(tab, control, daybook, "main :popover-open")
    tab.choose_file(f"Day,Time,Place,Train,Minutes\n2025-01-01,8:00,Mill,1,2\n{LONG},8:00,Mill,1,2", LONG)
    check_dialog(tab, "a preview", daybook)
    tab.choose_file("Day,Time", LONG)
    check_dialog(tab, "a refused file", daybook)

    open_a_delay(tab)
    tab.click("#detail [aria-label='Logged twice']")
    check_dialog(tab, "Logged twice", daybook)
    tab.click("#detail [aria-label=Correct]")
    tab.wait_for("dialog")
    tab.run("""{
      const day = document.querySelector("dialog [type=date]")
      day.value = "2001-01-01"
      day.dispatchEvent(new Event("input", { bubbles: true }))
    }""")
    tab.click("dialog button", "Save")
    tab.wait_for("dialog .alert", LONG)
    check_dialog(tab, "a refused correction", daybook)
    tab.click("button", "Log a delay")
    check_dialog(tab, "Log a delay", daybook)
    tab.click("#detail [aria-label=Delete]")
    tab.wait_for("[aria-label=Notifications]", "Deleted")
    check(tab, "a notice", SIZES, daybook)

    go_to(tab, "Lines")
    for control in ["Add a line", "Edit", "Remove"]:
        tab.click("main button", control)
        check_dialog(tab, control, daybook)


def restore(tab, backup, daybook):
    choose(tab, "Back up or restore")
    tab.choose_file(backup)
    tab.wait_for("dialog", "Replace your own daybook?")
    check(tab, "a restore", DIALOG_SIZES, daybook)
    tab.click("dialog button", "Replace")
    tab.wait_for("title", "Daybook ·")


with open_site() as tab:
    tab.wait_for("#detail")
    tab.run(pathlib.Path(__file__).with_name("fit.js").read_text())
    check_screens(tab, "Sample")
    choose(tab, "Start the sample over")
    check_dialog(tab, "starting over", "Sample")

    restore(tab, long_names(), "Sample")
    check_screens(tab, "My daybook")
    check_dialogs(tab, "My daybook")

    restore(tab, large_figures(), "My daybook")
    go_to(tab, "Faults")
    tab.wait_for(".balance dd", "31,702,000")
    check(tab, "large totals", SIZES, "My daybook")
    go_to(tab, "Hotspots")
    tab.click(".grid .name")
    tab.wait_for(".figures dd", "15,840,000")
    check(tab, "a large hotspot", SIZES, "My daybook")

sys.exit("\n".join(misfits) or 0)
