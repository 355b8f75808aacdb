#!/usr/bin/env -S python3 -B
"""Checks that in a very large daybook, a change to the lines makes no screen slower to open.

It counts the calls that the page makes, since unlike its time, that's the same on a busy machine.
"""
import json, sys, time
from datetime import datetime, timedelta
from chromium import choose, go_to, open_site

DELAYS = 100_000
SCREENS = ["Daybook", "To explain", "Faults", "Hotspots", "Search"]

# This is plenty to draw a line with, and too few to go through the delays.
FEW_CALLS = DELAYS // 2

too_slow = []


def backup():
    """Every fifth delay is a door, and each of the others is linked to the one before."""
    first = (datetime(2023, 1, 1) - datetime(1970, 1, 1)) // timedelta(minutes=1)
    entries = [{
        "id": f"d{i}",
        "delay": {
            "start": first + 20 * i, "place": f"P{i % 100}", "train": f"T{i % 300}",
            "minutes": 1 + i % 7, "fault": None if i % 5 else "doors",
        },
        "causes": [f"d{i - 1}"] if i % 5 else [],
    } for i in range(DELAYS)]
    return json.dumps({"network": {"lines": []}, "entries": entries})


def count_saved(tab):
    return tab.run("""new Promise(done => indexedDB.open("stet-files/").onsuccess = opened => {
      const files = opened.target.result.transaction("files").objectStore("files")
      files.count(IDBKeyRange.bound("delays/", "delays0")).onsuccess = it => done(it.target.result)
    })""")


def wait_until(tab, is_ready):
    deadline = time.monotonic() + 120
    while not is_ready():
        assert time.monotonic() < deadline, "the page didn't catch up"
        time.sleep(0.2)
    tab.wait_for_paint()


def wait_until_saved(tab, delays):
    wait_until(tab, lambda: count_saved(tab) == delays)


def reload(tab):
    # The address lags behind the screen after many quick visits, since browsers limit its changes.
    wait_until(tab, lambda: tab.run("document.querySelector('nav [aria-current]').pathname == location.pathname"))
    tab.run("document.body.replaceChildren()")  # So the old page isn't taken for the new one.
    tab.call("Page.reload")
    tab.wait_for(".panel")


def calls_for(tab, step, *arguments):
    tab.call("Profiler.takePreciseCoverage")
    step(tab, *arguments)
    scripts = tab.call("Profiler.takePreciseCoverage")["result"]
    return sum(function["ranges"][0]["count"] for script in scripts for function in script["functions"])


def expect_at_most(limit, calls, step):
    print(f"{step}: {calls:,} calls", flush=True)
    if calls > limit:
        too_slow.append(f"{step} made {calls:,} calls, and the limit is {limit:,}")


def save_line(tab, button, stations):
    tab.click("main button", button)
    tab.wait_for("dialog textarea")
    for field, text in [("input", "One"), ("textarea", "\n".join(stations))]:
        tab.run(f"""{{
          const field = document.querySelector("dialog {field}")
          field.value = {json.dumps(text)}
          field.dispatchEvent(new Event("input", {{ bubbles: true }}))
        }}""")
    tab.click("dialog button", "Save")
    tab.wait_for(".station", stations[-1])


def add_line(tab):
    save_line(tab, "Add a line", ["A", "B"])


def edit_line(tab):
    save_line(tab, "Edit", ["P1", "P2", "P3"])


def remove_line(tab):
    tab.click("main button", "Remove")
    tab.click("dialog button", "Remove")
    tab.wait_for("main", "no lines yet")


def add_line_elsewhere(tab):
    """The page hears a frame's write as it would another tab's."""
    lines = json.dumps({"lines": [{"name": "Two", "color": "blue", "stations": ["C", "D"]}]})
    tab.run(f"""{{
      const frame = document.head.appendChild(document.createElement("iframe"))
      frame.contentWindow.localStorage.setItem("lines", {json.dumps(lines)})
    }}""")
    tab.wait_for(".station", "D")


def calls_to_open(tab, screen):
    calls = calls_for(tab, go_to, screen)
    go_to(tab, "Lines")
    return calls


def check_faults_after(tab, change, totals):
    """Starts and ends on Faults."""
    assert tab.texts(".balance dd") == totals
    go_to(tab, "Lines")
    usual = calls_to_open(tab, "Faults")
    change(tab)
    expect_at_most(usual + FEW_CALLS, calls_for(tab, go_to, "Faults"), f"Faults after {change.__name__}")
    assert tab.texts(".balance dd") == totals


def check_screens_after(tab, change, limit):
    """Starts and ends on Lines. The limit is for the change itself, so the work can't just move there."""
    # It's the first change after one to the delays that's at risk.
    saved = count_saved(tab)
    tab.click("[aria-label=Undo]" if saved < DELAYS else "[aria-label=Redo]")
    wait_until_saved(tab, DELAYS if saved < DELAYS else DELAYS - 1)
    for screen in SCREENS:
        go_to(tab, screen)
    go_to(tab, "Lines")

    usual = {screen: calls_to_open(tab, screen) for screen in SCREENS}
    expect_at_most(limit, calls_for(tab, change), change.__name__)
    for screen in SCREENS:
        expect_at_most(usual[screen] + FEW_CALLS, calls_to_open(tab, screen), f"{screen} after {change.__name__}")


with open_site() as tab:
    tab.wait_for("#detail")
    tab.call("Profiler.enable")
    tab.call("Profiler.startPreciseCoverage", callCount=True)
    reload(tab)  # Only code that's loaded from now on is counted.

    go_to(tab, "Lines")
    choose(tab, "Back up or restore")
    tab.choose_file(backup())
    tab.click("dialog button", "Replace")
    wait_until_saved(tab, DELAYS)
    go_to(tab, "Faults")
    check_faults_after(tab, add_line, ["399,995", "79,997", "319,998", "0"])

    reload(tab)
    check_faults_after(tab, remove_line, ["399,995", "79,997", "319,998", "0"])

    go_to(tab, "Search")
    tab.click("tbody a")
    tab.wait_for("h1", "October 20, 2026")
    tab.wait_for("#detail .facts", "21:00")
    tab.click("#detail [aria-label=Delete]")
    wait_until_saved(tab, DELAYS - 1)
    go_to(tab, "Faults")
    check_faults_after(tab, add_line, ["399,990", "79,997", "319,993", "0"])

    # A save goes through the delays once, for the spellings of their places.
    go_to(tab, "Lines")
    check_screens_after(tab, edit_line, 35 * DELAYS)
    check_screens_after(tab, remove_line, FEW_CALLS)
    check_screens_after(tab, add_line, 35 * DELAYS)
    check_screens_after(tab, add_line_elsewhere, FEW_CALLS)

    # Lines opens once the delays have been read from storage, without waiting for their links' check.
    expect_at_most(150 * DELAYS, calls_for(tab, reload), "a reload on Lines")

sys.exit("\n".join(too_slow) or 0)
