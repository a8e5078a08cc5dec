#!/usr/bin/env python3
"""Prints two audits, a debrief, the bench and the help, and reads back what each has to show."""
import sys

sys.dont_write_bytecode = True
from chromium import expect, run_checks
from printout import print_both_ways
from screens import ONCE_ROUND, open_at_the_end, open_audit, open_bench, open_link, run_leak_test


def expect_printed(tab, texts, marks=()):
    wanted = texts + [name for name, *_ in marks]
    faults = [f"{it.name}, it lacks {it.lacks(wanted)}" for it in print_both_ways(tab, marks=marks) if it.lacks(wanted)]
    assert not faults, "; ".join(faults)


def an_approved_audit(browser):
    torques = [8, 16, 24, 24, 24]
    tab = open_audit(browser, "gearbox", "brushed", "crisscross", torques)
    passes = [f"Pass {i + 1} {torque} N·m Crisscross 1, 5, 3, 7, 2, 6, 4, 8" for i, torque in enumerate(torques)]
    weakest = ["Its weakest spot has 13.8 kN, between bolts 1 and 2."] * 2
    texts = ["Brush dirty threads first", *passes, "Approved", "0 of 56 deliveries leak.", *weakest]
    expect_printed(tab, texts, marks=[("the tick", "Brush dirty threads first", -16, 1)])


def an_audit_with_a_remedy(browser):
    tab = open_audit(browser, "gearbox", "unbrushed", "circle", [28, 31])
    expect_printed(tab, [
        "Not approved",
        "56 of 56 deliveries leak.",
        "This instruction can damage the gasket, by up to 18.5 kN.",
        tab.texts(".remedy p")[0],
        "The changed instruction can damage the gasket, by up to 7.1 kN.",
        "It comes with bolt 1 rusty and bolt 2 gritty.",
    ])


def a_debrief(browser):
    tab = open_at_the_end(browser, ONCE_ROUND)
    forces = [7.7, 4.5, 11.2, 12.3, 3.6, 10.8, 11.7, 15.0]
    expect(tab.texts(".findings h4"), ["Pinched gasket", "Dirty threads", "Loosened by neighbors"])
    expect_printed(tab, [
        "After 8 clicks, the gearbox cover leaks",
        " ".join(f"{i + 1} {force}" for i, force in enumerate(forces)) + " clamping",  # The dials have no such key.
        "Click 8: bolt 8 at 24 N·m gains 15.0 kN, and takes 8.4 kN from its neighbors.",
        "Click 40: bolt 8 at 24 N·m gains 0.9 kN, and takes 0.5 kN from its neighbors.",
        *tab.texts(".findings li"),
    ])


def the_bench(browser):
    tab = open_bench(browser, "gearbox.cccccccc.")
    for bolt in [1, 5, 3]:
        tab.click(f"Pull bolt {bolt}")
    run_leak_test(tab)
    for label in ["Back to the bench", "Coach", "X-ray"]:
        tab.click(label)
    texts = [
        "Water pump Gearbox Rear axle",
        "Set the wrench, and pull 24 N·m",
        "3 clicks",
        "1 at 24 5 at 24 3 at 24",
        "This gasket is damaged, and the crisscross won't seal it. Fit a new gasket.",
        "Your latest leak tests",
        "Gearbox Leaks 3 0.0 kN Debrief",
    ]
    expect_printed(tab, texts, marks=[("the line under the chosen cover", "Gearbox", 10, -12)])
    expect(tab.texts(".steps li"), ["1 at 24", "5 at 24", "3 at 24"])


def how_it_works(browser):
    tab = open_link(browser, "")
    tab.click("How it works")
    points = tab.texts(".help li")
    expect(len(points), 5)
    expect_printed(tab, ["A click measures effort, not force", *points])


run_checks([
    an_approved_audit,
    an_audit_with_a_remedy,
    a_debrief,
    the_bench,
    how_it_works,
])
