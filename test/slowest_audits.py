#!/usr/bin/env python3
"""Opens the slowest audits in the built site, and checks that each appears within two seconds."""
import sys

sys.dont_write_bytecode = True
from chromium import Tab, run_checks
from screens import audit_link

LIMIT_MS = 2000
TYPED = "1_7_4_10_2_8_5_11_3_9_6_12"
RISING = [8, 12, 16, 20, 24, 24, 24, 24, 24, 24]

# Each has ten passes on 660 axles, in its audit, its remedy or both.
AUDITS = [
    ("unbrushed", TYPED, RISING, "brush the dirty threads first."),
    ("unbrushed", "circle", [8] * 6 + [12, 24], "the last pass twice."),
    ("unbrushed", "circle", [40] * 10, "No mix"),
    ("brushed", "crisscross", RISING, "Approved"),
]


def time_to_show(tab, link):
    """The milliseconds from starting to load the page afresh until it has shown its results."""
    tab.visit("/icon.svg")
    tab.visit("/#" + link)
    tab.wait_for("!!document.querySelector('.results')")
    return tab.run("performance.now()")


def each_appears_in_time(browser):
    tab, faults = Tab(browser), []
    for brushing, order, torques, expected in AUDITS:
        # It takes the best of three, in case the machine is busy.
        ms = min(time_to_show(tab, audit_link("axle", brushing, order, torques)) for _ in range(3))
        report = f"{ms:.0f} ms for {len(torques)} passes, {brushing}: {tab.texts('.results h3')[0]}"
        print(report)
        if ms >= LIMIT_MS:
            faults.append(f"too slow, at {report}")
        if expected not in tab.texts(".results")[0]:
            faults.append(f"no {expected!r} after {report}")
    assert not faults, "; ".join(faults)


run_checks([each_appears_in_time], is_alone=True)
