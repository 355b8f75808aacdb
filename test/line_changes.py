#!/usr/bin/env -S python3 -B
"""Checks that in a very large daybook, a change to the lines makes no screen slower to open.

It counts the calls that the page makes, since unlike its time, that's the same on a busy machine.
"""
import json, sys, time
from datetime import datetime, timedelta
from chromium import choose, go_to, open_site

DELAYS = 100_000

too_slow = []


def backup():
    """Every fifth delay is a door, and each of the others is linked to the one before."""
    first = (datetime(2023, 1, 1) - datetime(1970, 1, 1)) // timedelta(minutes=1)
    entries = [{
        "id": f"d{i}",
        "delay": {
            "start": first + 20 * i, "place": f"P{i % 100}", "train": f"T{i % 300}",
            "minutes": 1 + i % 7, "fault": None if i % 5 else "doors",
        },
        "causes": [f"d{i - 1}"] if i % 5 else [],
    } for i in range(DELAYS)]
    return json.dumps({"network": {"lines": []}, "entries": entries})


def count_saved(tab):
    return tab.run("""new Promise(done => indexedDB.open("stet-files/").onsuccess = opened => {
      const files = opened.target.result.transaction("files").objectStore("files")
      files.count(IDBKeyRange.bound("delays/", "delays0")).onsuccess = it => done(it.target.result)
    })""")


def wait_until_saved(tab, delays):
    deadline = time.monotonic() + 120
    while count_saved(tab) != delays:
        assert time.monotonic() < deadline, "the delays weren't saved"
        time.sleep(0.2)
    tab.wait_for_paint()


def reload(tab):
    tab.run("document.body.replaceChildren()")
    tab.call("Page.reload")
    tab.wait_for(".panel")


def calls_for(tab, step, *arguments):
    tab.call("Profiler.takePreciseCoverage")
    step(tab, *arguments)
    scripts = tab.call("Profiler.takePreciseCoverage")["result"]
    return sum(function["ranges"][0]["count"] for script in scripts for function in script["functions"])


def expect_at_most(limit, calls, step):
    print(f"{step}: {calls:,} calls", flush=True)
    if calls > limit:
        too_slow.append(f"{step} made {calls:,} calls, and the limit is {limit:,}")


def save_line(tab, button, stations):
    tab.click("main button", button)
    tab.wait_for("dialog textarea")
    for field, text in [("input", "One"), ("textarea", "\n".join(stations))]:
        tab.run(f"""{{
          const field = document.querySelector("dialog {field}")
          field.value = {json.dumps(text)}
          field.dispatchEvent(new Event("input", {{ bubbles: true }}))
        }}""")
    tab.click("dialog button", "Save")
    tab.wait_for(".station", stations[-1])


def add_line(tab):
    save_line(tab, "Add a line", ["A", "B"])


def remove_line(tab):
    tab.click("main button", "Remove")
    tab.click("dialog button", "Remove")
    tab.wait_for("main", "no lines yet")


def calls_to_open(tab, screen):
    calls = calls_for(tab, go_to, screen)
    go_to(tab, "Lines")
    return calls


def check_faults_after(tab, change, totals):
    """Starts and ends on Faults."""
    assert tab.texts(".balance dd") == totals
    go_to(tab, "Lines")
    usual = calls_to_open(tab, "Faults")
    change(tab)
    expect_at_most(usual + DELAYS // 2, calls_for(tab, go_to, "Faults"), f"Faults after {change.__name__}")
    assert tab.texts(".balance dd") == totals


with open_site() as tab:
    tab.wait_for("#detail")
    tab.call("Profiler.enable")
    tab.call("Profiler.startPreciseCoverage", callCount=True)
    reload(tab)

    go_to(tab, "Lines")
    choose(tab, "Back up or restore")
    tab.choose_file(backup())
    tab.click("dialog button", "Replace")
    wait_until_saved(tab, DELAYS)
    go_to(tab, "Faults")
    check_faults_after(tab, add_line, ["399,995", "79,997", "319,998", "0"])

    reload(tab)
    check_faults_after(tab, remove_line, ["399,995", "79,997", "319,998", "0"])

    go_to(tab, "Search")
    tab.click("tbody a")
    tab.wait_for("h1", "October 20, 2026")
    tab.wait_for("#detail .facts", "21:00")
    tab.click("#detail [aria-label=Delete]")
    wait_until_saved(tab, DELAYS - 1)
    go_to(tab, "Faults")
    check_faults_after(tab, add_line, ["399,990", "79,997", "319,993", "0"])

sys.exit("\n".join(too_slow) or 0)
