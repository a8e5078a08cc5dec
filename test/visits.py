#!/usr/bin/env python3
"""Moves between a tab's visits to the built site, and checks that the bench has the tab's work.

The page tests' browser loads the page again at each Back. Chromium brings it back as it was left.
"""
import sys

sys.dont_write_bytecode = True
from chromium import Tab, open_browser, wrapped

PUMP, GEARBOX, AXLE = COVERS = ["Water pump 6 bolts", "Gearbox 8 bolts", "Rear axle 12 bolts"]
SHARED_DEBRIEF = "/?from=mail#" + wrapped("pump.cccccc.1x24")


def expect(found, wanted):
    assert found == wanted, f"found {found}, and not {wanted}"


def pull(tab, *bolts):
    for bolt in bolts:
        tab.click(f"Pull bolt {bolt}")


def at_24(*bolts):
    return [f"{bolt} at 24" for bolt in bolts]


def bench(tab):
    return tab.texts("[aria-label=Covers] [aria-selected=true]")[0], tab.texts(".steps li")


def record_of(tab, cover):
    tab.click(cover)
    return bench(tab)[1]


def first_visit(browser):
    tab = Tab(browser)
    tab.visit("/")
    pull(tab, 1)
    return tab


def visit_again(tab):
    tab.visit_another_site()
    tab.visit("/")


def back_from_a_later_visit(browser):
    tab = first_visit(browser)
    visit_again(tab)
    pull(tab, 5, 3, 7)
    tab.click(PUMP)
    pull(tab, 2)
    tab.go(-1)
    tab.go(-1)
    expect(bench(tab), (PUMP, at_24(2)))
    expect(record_of(tab, GEARBOX), at_24(1, 5, 3, 7))
    pull(tab, 2)
    tab.reload()
    expect(bench(tab), (GEARBOX, at_24(1, 5, 3, 7, 2)))
    expect(record_of(tab, PUMP), at_24(2))


def back_and_forward_past_a_shared_link(browser):
    tab = first_visit(browser)
    tab.visit(SHARED_DEBRIEF)
    tab.click("Back to the bench")
    pull(tab, 5, 3, 7)
    tab.go(-1)
    expect(bench(tab), (GEARBOX, at_24(1, 5, 3, 7)))
    pull(tab, 2)
    tab.go(1)
    expect(bench(tab), (GEARBOX, at_24(1, 5, 3, 7, 2)))


CHECKS = [
    back_from_a_later_visit,
    back_and_forward_past_a_shared_link,
]

is_good = True
with open_browser() as browser:
    for check in CHECKS:
        try:
            check(browser)
        except AssertionError as error:
            print(f"{check.__name__}: {error}")
            is_good = False
sys.exit(0 if is_good else 1)
