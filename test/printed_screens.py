#!/usr/bin/env python3
"""Prints every screen and dialog, on drawn jobs, and checks that all of its text can be read."""
import collections, random, sys

sys.dont_write_bytecode = True
from chromium import run_checks, wrapped
from printout import print_both_ways
from screens import BOLT_COUNTS, enter, open_at_the_end, open_audit, open_bench, open_link, run_leak_test, use_colors

PAPER_INCHES = [(8.5, 11), (11, 8.5), (8.27, 11.69), (11.69, 8.27)]
MARGIN_INCHES = 0.4
SCREENS = [(1280, 900), (390, 800)]

# Each says whether colors are forced. Dark forced colors print black margins, which hide a sheet's edge.
THEMES = [(False, "light"), (False, "dark"), (True, "light")]

# Give another seed as the argument, to try other jobs.
rng = random.Random(int(sys.argv[1]) if len(sys.argv) > 1 else 0)

# The text of the open dialog, or else of the page, that isn't hidden on paper or turned off.
TEXTS = """(() => {
    const walker = document.createTreeWalker(document.querySelector("dialog[open]") ?? document.body, NodeFilter.SHOW_TEXT)
    const texts = []
    while (walker.nextNode()) {
        const element = walker.currentNode.parentElement, box = element.getBoundingClientRect()
        const shows = element.checkVisibility({ opacityProperty: true, visibilityProperty: true }) && box.width > 1
        if (shows && !element.closest(":disabled, .sr-only")) texts.push(walker.currentNode.data)
    }
    return texts
})()"""

# The record's box scrolls from its end, and so counts downward.
SCROLL_HALFWAY = """for (const element of document.querySelectorAll("*")) {
    const half = (element.scrollHeight - element.clientHeight) / 2
    element.scrollTop = getComputedStyle(element).flexDirection == "column-reverse" ? -half : half
}"""


def words_at(tab, width, height):
    tab.resize(width, height)
    tab.settle()
    return collections.Counter(" ".join(tab.run(TEXTS)).split())


def check(tab, paper=None, screen=None, theme=None):
    """No letter in the PDF is unreadable, and none of the page's words is missing from it."""
    paper, screen, theme = paper or rng.choice(PAPER_INCHES), screen or rng.choice(SCREENS), theme or rng.choice(THEMES)

    # A printout's styles go by the paper's width, and what its views draw by the screen's.
    use_colors(tab, *theme, media="print")
    on_paper = words_at(tab, *(round(96 * (side - 2 * MARGIN_INCHES)) for side in paper))
    words = on_paper & words_at(tab, *screen)
    use_colors(tab, *theme)
    assert len(words) > 10, words
    tab.run(SCROLL_HALFWAY)
    faults = [
        f"{it.name}, {len(''.join(it.unreadable.split()))} letters can't be read, such as {it.unreadable.split()[:5]}, "
        f"and it lacks {it.lacks(words)[:5]}"
        for it in print_both_ways(tab, paperWidth=paper[0], paperHeight=paper[1])
        if it.unreadable.strip() or it.lacks(words)
    ]
    assert not faults, f"{tab.run('location.hash')} on {paper}, from {screen} in {theme}: " + "; ".join(faults)


def drawn_job(steps):
    cover, count = rng.choice(list(BOLT_COUNTS.items()))
    acts = [rng.choice(["i{}", "b{}"] + [f"{{}}x{rng.randint(4, 40)}"] * 8) for _ in range(steps)]
    return f"{cover}.{''.join(rng.choices('ccgr', k=count))}." + "-".join(act.format(rng.randint(1, count)) for act in acts)


def benches(browser):
    tab = open_bench(browser, drawn_job(0))
    tab.click("Coach")
    check(tab)
    tab = open_bench(browser, drawn_job(80))
    tab.run("Storage.prototype.setItem = () => { throw new DOMException('', 'QuotaExceededError') }")
    tab.click("X-ray")
    tab.click("Pull bolt 1")
    check(tab)


def dialogs(browser):
    tab = open_bench(browser, drawn_job(10) + "-1x24-i2")
    tab.click("Take a fresh part")
    check(tab)
    tab.click("Cancel")
    tab.click("Inspect the threads")
    for bolt in ["1", "2"]:
        tab.click(bolt)
        check(tab)
    tab.click("Done")
    tab.click("How it works")
    tab.run("document.querySelector('details').open = true")
    check(tab)
    tab.click("Close")
    run_leak_test(tab)
    check(tab)


def debriefs(browser):
    check(open_at_the_end(browser, drawn_job(30)))
    tab = open_link(browser, drawn_job(10))  # With no checksum, it has a warning.
    enter(tab, "Step", 3)
    check(tab)
    check(open_link(browser, wrapped("unreadable")))


def a_sheet_that_ends_among_the_faults(browser):
    steps = "b2-6x13-b1-8x25-9x19-11x20-11x14-2x19-10x26-8x13-i11-6x28-8x29-5x7-9x21-8x20-1x34-2x39-10x9-6x38-3x16"
    tab = open_at_the_end(browser, f"axle.crgcgcgcgcgr.{steps}-i7-5x24-11x37-b11-12x5-3x17-1x28-3x10-8x39")
    check(tab, paper=(11.69, 8.27), screen=(390, 800), theme=(True, "light"))


def audits(browser):
    torques = [rng.randint(4, 40) for _ in range(rng.randint(1, 10))]
    tab = open_audit(browser, rng.choice(list(BOLT_COUNTS)), "unbrushed", rng.choice(["circle", "crisscross"]), torques)
    check(tab)
    enter(tab, "Torque of pass 1", 77)
    enter(tab, "Order of pass 1", "typed")
    check(tab)


run_checks([
    benches,
    dialogs,
    debriefs,
    a_sheet_that_ends_among_the_faults,
    audits,
])
