#!/usr/bin/env python3
"""Checks that the debrief's bars and keys can be read in forced colors and in print."""
import json, random, sys

sys.dont_write_bytecode = True
from chromium import expect, run_checks
from printout import print_to_pdf
from screens import BOLT_COUNTS, ONCE_ROUND, open_at_the_end, use_colors

SHARES = ["actual", "relaxed", "absorbed"]

# Bolt 2 has 4,500, 5,100 and 5,400 N of the 15,000 that fill a bar.
BOLT_2 = [30, 34, 36]


def pixels(tab, selectors):
    """For each element, the colors on the screen along a line through its middle."""
    picture = tab.call("Page.captureScreenshot")["data"]
    return tab.run(f"""(async () => {{
        const bytes = Uint8Array.from(atob("{picture}"), it => it.charCodeAt(0))
        const bitmap = await createImageBitmap(new Blob([bytes]))
        const pen = new OffscreenCanvas(bitmap.width, bitmap.height).getContext("2d")
        pen.drawImage(bitmap, 0, 0)
        return {json.dumps(selectors)}.map(selector => {{
            const box = document.querySelector(selector).getBoundingClientRect()
            return Array.from({{ length: box.width }}, (_, x) =>
                `rgb(${{pen.getImageData(box.x + x, box.y + box.height / 2, 1, 1).data.slice(0, 3).join(", ")}})`)
        }})
    }})()""")


def style_of(tab, selector, name):
    return tab.run(f"getComputedStyle(document.querySelector({json.dumps(selector)})).{name}")


def in_forced_colors(browser):
    tab = open_at_the_end(browser, ONCE_ROUND)
    for scheme in ["light", "dark"]:
        use_colors(tab, forced=True, scheme=scheme)
        tab.settle()
        bar, full, page = pixels(tab, [".yours li:nth-child(2) .track", ".yours li:nth-child(8) .track", ".yours .caption"])
        keys = [set(key[2:-2]) for key in pixels(tab, [f".yours .bars p .{share}" for share in SHARES])]
        expect([page[-1] in key for key in keys], [False] * 3)

        # Each key's colors run along the bar for just that share's length.
        places = [[x for x, color in enumerate(bar) if color in key] or [0] for key in keys]
        lengths = [100 * (found[-1] - found[0] + 1) / len(bar) for found in places]
        assert all(abs(found - wanted) < 3 for found, wanted in zip(lengths, BOLT_2)), lengths
        expect(set(full[3:-3]), keys[0])

        spots = [style_of(tab, spot, "stroke") for spot in [".spot.holds", ".spot:not(.holds)"]]
        marks = pixels(tab, [".legend .holds", ".legend .open"])
        expect([[spot in mark for spot in spots] for mark in marks], [[True, False], [False, True]])


def check_printed(browser, has_backgrounds):
    tab = open_at_the_end(browser, ONCE_ROUND)
    rectangles, inks = print_to_pdf(tab, has_backgrounds).paints()
    use_colors(tab, forced=False, media="print")
    colors = [style_of(tab, f".track .{share}", "backgroundColor") for share in SHARES]
    keys = {color for color, width, height in rectangles if width < 12 and height < 12}
    expect([color in keys for color in colors], [True] * 3)
    expect(len(set(colors)), 3)

    # Bolt 8's bar is all clamping, and so is the longest.
    widths = [[width for found, width, _ in rectangles if found == color] for color in colors]
    for found, wanted in zip(widths, BOLT_2):
        assert any(abs(100 * width / max(widths[0]) - wanted) < 0.6 for width in found), found
    expect([style_of(tab, spot, "stroke") in inks for spot in [".spot.holds", ".spot:not(.holds)"]], [True] * 2)


def printed_without_backgrounds(browser):
    check_printed(browser, has_backgrounds=False)


def printed_with_backgrounds(browser):
    check_printed(browser, has_backgrounds=True)


# Finds whatever has only its color to show: an empty element's background, or a mark before a label.
WORDLESS = """[...document.querySelectorAll("main :not(svg, svg *, input)")].flatMap(element => {
    const own = getComputedStyle(element), mark = getComputedStyle(element, "::before")
    const name = `${element.localName}.${element.className}`
    if (!["none", '""'].includes(mark.content)) return [[name, mark.color, mark.printColorAdjust]]
    if (element.childNodes.length > 0) return []
    return [[name, own.backgroundImage == "none" ? own.backgroundColor : own.backgroundImage, own.printColorAdjust]]
})"""


def nothing_on_any_debrief_loses_its_color(browser):
    rng = random.Random(0)
    for cover, count in BOLT_COUNTS.items():
        pulls = [f"{rng.randint(1, count)}x{rng.randint(4, 40)}" for _ in range(20)]
        tab = open_at_the_end(browser, f"{cover}.{''.join(rng.choices('ccgr', k=count))}.{'-'.join(pulls)}")
        ordinary = [[name, paint] for name, paint, _ in tab.run(WORDLESS)]
        assert len(ordinary) > 6 * count
        for forced, media in [(True, "screen"), (False, "print")]:
            use_colors(tab, forced, media=media)
            lost = {
                name
                for wanted, (name, paint, on_paper) in zip(ordinary, tab.run(WORDLESS), strict=True)
                if [name, paint] != wanted or (media == "print" and on_paper != "exact")
            }
            expect(sorted(lost), [])


run_checks([
    in_forced_colors,
    printed_without_backgrounds,
    printed_with_backgrounds,
    nothing_on_any_debrief_loses_its_color,
])
