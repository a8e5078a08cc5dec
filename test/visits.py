#!/usr/bin/env python3
"""Moves between a tab's visits to the built site, and checks that the bench has the tab's work.

The page tests' browser loads the page again at each Back. Chromium brings it back as it was left.
"""
import random, sys

sys.dont_write_bytecode = True
from chromium import Tab, expect, run_checks, wrapped

PUMP, GEARBOX, AXLE = COVERS = ["Water pump 6 bolts", "Gearbox 8 bolts", "Rear axle 12 bolts"]
SHARED_DEBRIEF = "/?from=mail#" + wrapped("pump.cccccc.1x24")


def pull(tab, *bolts):
    for bolt in bolts:
        tab.click(f"Pull bolt {bolt}")


def at_24(*bolts):
    return [f"{bolt} at 24" for bolt in bolts]


def bench(tab):
    return tab.texts("[aria-label=Covers] [aria-selected=true]")[0], tab.texts(".steps li")


def record_of(tab, cover):
    tab.click(cover)
    return bench(tab)[1]


def first_visit(browser):
    tab = Tab(browser)
    tab.visit("/")
    pull(tab, 1)
    return tab


def visit_again(tab):
    tab.visit_another_site()
    tab.visit("/")


def back_from_a_later_visit(browser):
    tab = first_visit(browser)
    visit_again(tab)
    pull(tab, 5, 3, 7)
    tab.click(PUMP)
    pull(tab, 2)
    tab.go(-1)
    tab.go(-1)
    expect(bench(tab), (PUMP, at_24(2)))
    expect(tab.texts(".commentary"), ["Press a bolt to pull it until the wrench clicks."])
    expect(record_of(tab, GEARBOX), at_24(1, 5, 3, 7))
    pull(tab, 2)
    tab.reload()
    expect(bench(tab), (GEARBOX, at_24(1, 5, 3, 7, 2)))
    expect(record_of(tab, PUMP), at_24(2))


def back_and_forward_past_a_shared_link(browser):
    tab = first_visit(browser)
    tab.visit(SHARED_DEBRIEF)
    tab.click("Back to the bench")
    pull(tab, 5, 3, 7)
    tab.go(-1)
    expect(bench(tab), (GEARBOX, at_24(1, 5, 3, 7)))
    pull(tab, 2)
    tab.go(1)
    expect(bench(tab), (GEARBOX, at_24(1, 5, 3, 7, 2)))


def other_tabs_keep_their_own_work(browser):
    tab = first_visit(browser)
    visit_again(tab)
    tab.visit("/?later")
    tab.go(-1)
    copy, unrelated = tab.open_copy(), first_visit(browser)
    for each, bolt in [(tab, 5), (copy, 2), (copy, 6), (unrelated, 8)]:
        pull(each, bolt)
        visit_again(each)
    tab.go(-4)
    copy.go(-2)
    unrelated.reload()
    expect([bench(each)[1] for each in (tab, copy, unrelated)], [at_24(1, 5), at_24(1, 2, 6), at_24(1, 8)])


def a_dialog_about_older_work_is_closed(browser):
    for presses in [
        ["Fit a new gasket"],
        ["Take a fresh part"],
        ["How it works", "Watch a typical cover fail", "Try it with the coach"],
        ["Run the leak test"],
        ["Inspect the threads", "8"],
    ]:
        tab = first_visit(browser)
        for label in presses:
            tab.click(label)
        tab.visit("/?later")
        tab.click(PUMP)
        pull(tab, 2)
        tab.go(-1)
        expect(tab.texts("dialog[open], [role=alert]:not(:empty)"), [])
        if "Try it with the coach" in presses:
            tab.click("Back to the bench")
        expect(bench(tab), (PUMP, at_24(2)))
        tab.click("Fit a new gasket")
        tab.click("Fit it")
        expect(bench(tab), (PUMP, []))
        expect(record_of(tab, GEARBOX)[0], "1 at 24")


def work_that_was_not_saved_stays_with_its_warning(browser):
    for later_pulls in [[], [2]]:
        tab = first_visit(browser)
        tab.run("""const save = Storage.prototype.setItem
            Storage.prototype.setItem = function (key, value) {
                if (key == "gearbox") throw new DOMException("", "QuotaExceededError")
                save.call(this, key, value)
            }""")
        pull(tab, 5)
        browser.questions.clear()
        visit_again(tab)
        expect(browser.questions, ["beforeunload"])
        tab.click(PUMP)
        pull(tab, *later_pulls)
        tab.go(-2)
        expect(len(tab.texts(".record .alert")), 1)
        expect((bench(tab), record_of(tab, GEARBOX)), ((PUMP, at_24(*later_pulls)), at_24(1, 5)))


def any_walk_through_the_history(browser):
    # In walk 100, a visit appears before the one that it replaces has heard that it's left.
    for seed in [*range(9), 100]:
        tab = Tab(browser)
        # Another page of the same site keeps Chromium's process alive, with what it has cached.
        if seed % 3 == 1:
            tab.visit("/icon.svg")
        tab.visit("/")
        if seed % 3 == 2:
            tab.open_copy()
        try:
            walk(tab, random.Random(seed))
        except AssertionError as error:
            raise AssertionError(f"with seed {seed}, {error}")
        tab.close()


def walk(tab, rng):
    """However the tab moves, there's just one bench, which has all that's been done."""
    cover, torque, records = GEARBOX, 24, {cover: [] for cover in COVERS}
    visit_again(tab)
    for number in range(12):
        for deed in rng.sample(["pull", "pull", "cover", "torque"], rng.randrange(3)):
            if deed == "pull":
                pull(tab, bolt := rng.randint(1, 6))
                records[cover].append(f"{bolt} at {torque}")
            elif deed == "cover":
                tab.click(cover := rng.choice(COVERS))
            else:
                tab.click(f"{(torque := rng.choice([8, 16, 24]))} N·m")

        history = tab.call("Page.getNavigationHistory")
        others = [
            index - history["currentIndex"]
            for index, entry in enumerate(history["entries"])
            if entry["url"].startswith("http") and "icon" not in entry["url"] and index != history["currentIndex"]
        ]
        move = rng.choice(["again", "link", "reload"] + ["go"] * 5)
        if move == "again":
            visit_again(tab)
        elif move == "link":
            tab.visit(f"/?visit={number}")
        elif move == "reload":
            tab.reload()
        else:
            tab.go(rng.choice(others))
        expect((bench(tab), tab.texts("output")), ((cover, records[cover]), [f"{torque} N·m"]))
    expect({cover: record_of(tab, cover) for cover in COVERS}, records)


run_checks([
    back_from_a_later_visit,
    back_and_forward_past_a_shared_link,
    other_tabs_keep_their_own_work,
    a_dialog_about_older_work_is_closed,
    work_that_was_not_saved_stays_with_its_warning,
    any_walk_through_the_history,
])
