#!/usr/bin/env -S python3 -B
"""Checks the figures of a very large daybook, and that the page doesn't freeze on it."""
import time
from datetime import datetime, timedelta
from chromium import open_site

FAULTS = [
    "Sticking door", "Signal fault", "Points failure", "Brake fault", "Power dip", "Passenger alarm",
    "Ill passenger", "Crowded platform", "Object on track", "Missing crew", "Other fault",
]


def import_rows(tab, count):
    rows = ["Day,Time,Place,Train,Minutes,Fault"]
    for i in range(count):
        start = datetime(2023, 1, 1) + timedelta(minutes=20 * i)
        rows.append(f"{start:%Y-%m-%d,%H:%M},P{i % 100},T{i % 3000},{1 + i % 7},{FAULTS[i % 11]}")
    tab.click("nav a", "Search")
    tab.choose_file("\n".join(rows))
    tab.click("dialog button.primary")
    tab.wait_for("#detail")


def seconds_for(tab, control, outcome):
    """Clicks a control, and waits for the outcome. Each is a selector and some of its text."""
    tab.wait_for(*control)
    began = time.monotonic()
    tab.click(*control)
    tab.wait_for(*outcome)
    return time.monotonic() - began


def open_faults(tab):
    """Returns the seconds that a step may take: two, or more if this machine is slow by place too."""
    tab.click("nav a", "Faults")
    tab.click(".segmented button", "By kind")
    tab.click("button", "All")
    return max(2, 3 * seconds_for(tab, ("button", "By place"), ("tbody", " at P")))


def expect_quick(tab, limit, control, outcome):
    seconds = seconds_for(tab, control, outcome)
    print(f"{' '.join(control)}: {seconds:.1f} s", flush=True)
    assert seconds <= limit, f"{control} took {seconds:.1f} seconds"


def rank_by_train(tab):
    limit = open_faults(tab)
    expect_quick(tab, limit, ("button", "By train"), ("tbody", "on train"))
    expect_quick(tab, limit, ("tbody tr:nth-child(6) a",), ("tbody tr:nth-child(6) [aria-current]",))


with open_site() as tab:
    import_rows(tab, 20_000)
    rank_by_train(tab)
    assert tab.texts(".balance dd") == ["79,997", "79,997", "0", "0"]
    assert "of 20,000" in tab.texts(".panel-foot")[0]
    assert tab.texts("tbody td:first-child") == ["1"] * 10 and "▲" not in tab.texts("tbody")[0]

    import_rows(tab, 100_000)
    rank_by_train(tab)
    assert tab.texts(".balance dd") == ["399,995", "399,995", "0", "0"]
    assert "of 33,000" in tab.texts(".panel-foot")[0]

    # No screen's work may grow with the square of its rows, however they're sorted or picked.
    limit = open_faults(tab)
    for control, outcome in [
        (("button", "By train"), ("tbody", "on train")),
        (("th button", "Times"), ("th[aria-sort]", "Times")),
        ((".panel-foot button", "3,300"), (".panel-foot", "32,991")),
        (("tbody tr:last-child a",), ("tbody tr:last-child [aria-current]",)),
        (("button", "By kind"), ("tbody a[href*=kind]",)),
        ((".worst a",), (".day-table",)),
        (("nav a", "Hotspots"), (".charts",)),
        (("nav a", "To explain"), ("main", "suggestion")),
        (("nav a", "Search"), ("main", "of 100,000")),
    ]:
        expect_quick(tab, limit, control, outcome)
