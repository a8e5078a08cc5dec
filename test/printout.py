"""Prints a tab to a PDF, and finds out what it paints and which of its letters can be read.

The PDF says where each letter is, and Chromium's PDF viewer shows how it comes out.
"""
import base64, collections, json, re, tempfile, time, unicodedata, zlib

from chromium import Tab

LEAST_CONTRAST = 3
LEAST_POINTS = 7

# The viewer is zoomed in, so that thin strokes reach their full ink.
ZOOM_PERCENT = 200
PIXELS_A_POINT = ZOOM_PERCENT / 100 * 96 / 72

# It's measured in points, to the left end of its baseline from the bottom left of its sheet.
Letter = collections.namedtuple("Letter", "text sheet x y width size")


def squeezed(text):
    """A PDF has no spaces to rely on, and has its own ligatures and capitals."""
    return "".join(unicodedata.normalize("NFKC", text).casefold().split())


class Pdf:
    """Reads just what Chromium writes."""

    def __init__(self, data):
        self.data = data
        self.objects = dict(re.findall(r"(\d+) 0 obj\n(.*?)\nendobj", data.decode("latin1"), re.S))
        self.sheets = [it for it in self.objects.values() if it.startswith("<</Type /Page\n")]
        self.width, self.height = map(float, re.search(r"/MediaBox \[0 0 (\S+) (\S+)\]", self.sheets[0]).groups())

    def linked(self, source, key):
        return self.objects[re.search(rf"/{key} \[?(\d+) 0 R", source)[1]]

    def stream(self, source, key):
        return zlib.decompress(self.linked(source, key).split(" stream\n", 1)[1].encode("latin1")).decode("latin1")

    def glyphs(self, font):
        """By each glyph's code in hexadecimal, its text and its width as a share of the font's size."""
        if "/Type3" in font:
            digits, unit = 2, float(re.search(r"/FontMatrix \[(\S+)", font)[1])
            widths = dict(enumerate(re.search(r"/Widths \[(.*?)\]", font)[1].split()))
        else:
            digits, unit, metrics = 4, 0.001, self.linked(font, "DescendantFonts")
            widths = collections.defaultdict(lambda: re.search(r"/DW ([\d.]+)", metrics)[1])
            for first, each, last, same in re.findall(r"(\d+) (?:\[(.*?)\]|(\d+) ([\d.]+))", metrics.partition("/W ")[2]):
                widths.update(enumerate(each.split() or [same] * (int(last) - int(first) + 1), int(first)))
        table = self.stream(font, "ToUnicode").partition("endcodespacerange")[2]
        return {
            f"{code:0{digits}X}": (chr(int(text[:4], 16) + i), unit * float(widths[code]))
            for first, last, text in re.findall(r"<(\w+)> (?:<(\w+)> )?<(\w+)>", table)
            for i, code in enumerate(range(int(first, 16), int(last or first, 16) + 1))
        }

    def letters(self):
        """They're in the order of painting. Faded text is drawn apart from its sheet, and is left out."""
        for number, sheet in enumerate(self.sheets):
            fonts = {name: self.glyphs(self.linked(sheet, name)) for name in re.findall(r"/(F\d+) \d+ 0 R", sheet)}
            frames = [(1, 0, 0, 1, 0, 0)]
            for line in self.stream(sheet, "Contents").splitlines():
                match line.split():
                    case ["q"]:
                        frames.append(frames[-1])
                    case ["Q"]:
                        frames.pop()
                    case [*matrix, "cm"]:
                        frames[-1] = within(frames[-1], matrix)
                    case [name, size, "Tf"]:
                        glyphs, size = fonts[name[1:]], float(size)
                    case [*matrix, "Tm"]:
                        pen = within(frames[-1], matrix)
                    case [*move, codes, "Tj"]:
                        pen = within(pen, [1, 0, 0, 1, *(move[:2] or [0, 0])])
                        x, points = pen[4], size * pen[0]
                        for code in re.findall("." * len(next(iter(glyphs))), codes[1:-1]):
                            text, width = glyphs[code]
                            yield Letter(text, number, x, pen[5], width * points, points)
                            x += width * points

    def paints(self):
        """Its filled rectangles, as (color, width, height), and the colors of its text."""
        rectangles, inks = [], set()
        for sheet in self.sheets:
            color = None
            for line in self.stream(sheet, "Contents").replace(" re\nf\n", " re f\n").splitlines():
                match line.split():
                    case [*_, red, green, blue, "rg"]:
                        color = f"rgb({', '.join(str(round(255 * float(part))) for part in [red, green, blue])})"
                    case ["BT"]:
                        inks.add(color)
                    case [_, _, width, height, "re", "f"]:
                        rectangles.append((color, float(width), float(height)))
        return rectangles, inks


def print_to_pdf(tab, has_backgrounds, **paper):
    return Pdf(base64.b64decode(tab.call("Page.printToPDF", printBackground=has_backgrounds, **paper)["data"]))


def within(frame, matrix):
    (a, b, c, d, e, f), (p, q, r, s, x, y) = frame, map(float, matrix)
    return p * a + q * c, p * b + q * d, r * a + s * c, r * b + s * d, x * a + y * c + e, x * b + y * d + f


# Gives the contrast in each box, or null until all the sheets show. The viewer is dark, so it finds
# them by their white margins. Most of a letter's box is what's behind it, and the rest is its ink.
CONTRASTS = """async (picture, sheetCount, sheetWidth, boxes) => {
    const bitmap = await createImageBitmap(new Blob([Uint8Array.fromBase64(picture)]))
    const pen = new OffscreenCanvas(bitmap.width, bitmap.height).getContext("2d", { willReadFrequently: true })
    pen.drawImage(bitmap, 0, 0)
    const linear = part => part > 10 ? ((part / 255 + 0.055) / 1.055) ** 2.4 : part / 255 / 12.92
    const lights = (...box) => {
        const parts = pen.getImageData(...box).data
        return Array.from({ length: parts.length / 4 }, (_, i) =>
            0.2126 * linear(parts[4 * i]) + 0.7152 * linear(parts[4 * i + 1]) + 0.0722 * linear(parts[4 * i + 2]))
    }
    const margin = lights((bitmap.width - sheetWidth) / 2 + 20, 0, 1, bitmap.height)
    const tops = margin.flatMap((light, y) => light > 0.9 && !(margin[y - 1] > 0.9) ? [y] : [])
    if (tops.length != sheetCount) return null
    const left = lights(0, tops[0] + 20, bitmap.width, 1).findIndex(light => light > 0.9)
    return boxes.map(([sheet, x, y, width, height]) => {
        const found = lights(left + x, tops[sheet] + y, width, height).map(light => light + 0.05).sort((a, b) => a - b)
        const behind = found[found.length >> 1]
        return Math.max(behind / found[0], found.at(-1) / behind)
    })
}"""


def contrasts(browser, pdf, letters):
    boxes = [
        [it.sheet] + [max(1, round(PIXELS_A_POINT * length)) for length in
                      [it.x, pdf.height - it.y - 0.8 * it.size, it.width, it.size]]
        for it in letters
    ]
    viewer = Tab(browser)
    width, height = round(PIXELS_A_POINT * pdf.width) + 80, (round(PIXELS_A_POINT * pdf.height) + 40) * len(pdf.sheets)
    viewer.resize(width, height)
    with tempfile.NamedTemporaryFile(suffix=".pdf") as file:
        file.write(pdf.data)
        file.flush()
        viewer.call("Page.navigate", url=f"file://{file.name}#toolbar=0&zoom={ZOOM_PERCENT}")
        viewer.wait_for("document.readyState == 'complete'")

        # Nothing says when the viewer has finished, so a bad picture counts only once it has lasted.
        found, since = None, time.monotonic()
        while time.monotonic() < since + (5 if found else 30):
            picture = viewer.call("Page.captureScreenshot", optimizeForSpeed=True)["data"]
            given = [picture, len(pdf.sheets), PIXELS_A_POINT * pdf.width, boxes]
            latest = viewer.run(f"({CONTRASTS})(...{json.dumps(given)})")
            if latest != found:
                found, since = latest, time.monotonic()
            if found and min(found) >= LEAST_CONTRAST:
                break
    viewer.close()
    assert found, "the viewer didn't show the PDF"
    return found


class Printout:
    """`readable` has its text, with a gap for each letter that's too faint, covered or too small.

    A mark has no letters, so it's given as (name, text, right, up). It's that many points from the
    start of that text, and is read as its name if it stands out as a letter would.
    """

    def __init__(self, tab, has_backgrounds, marks=(), **paper):
        pdf = print_to_pdf(tab, has_backgrounds, **paper)
        letters = [it._replace(text=part) for it in pdf.letters() for part in squeezed(it.text)]
        for name, text, right, up in marks:
            start = letters["".join(it.text for it in letters).index(squeezed(text))]
            letters.append(Letter(squeezed(name), start.sheet, start.x + right, start.y + up, width=8, size=8))

        self.name = "with backgrounds" if has_backgrounds else "without backgrounds"
        self.readable = self.unreadable = ""
        for letter, contrast in zip(letters, contrasts(tab.browser, pdf, letters), strict=True):
            is_readable = contrast >= LEAST_CONTRAST and letter.size >= LEAST_POINTS
            self.readable += letter.text if is_readable else " "
            self.unreadable += " " if is_readable else letter.text

    def lacks(self, texts):
        """The texts that can't be read as often as they're listed."""
        return [text for text, count in collections.Counter(texts).items() if self.readable.count(squeezed(text)) < count]


def state_of(tab):
    """The tab's address, its stored work and a picture of its screen, once that's at rest."""
    tab.settle()
    tab.run("""for (const animation of document.getAnimations()) {
        if (isFinite(animation.effect.getComputedTiming().endTime)) animation.finish()
        else animation.cancel()
    }""")
    tab.settle()
    return tab.run("JSON.stringify([location.href, sessionStorage, localStorage])"), tab.call("Page.captureScreenshot")["data"]


def print_both_ways(tab, **options):
    """Prints with backgrounds and without, and checks that neither changes anything."""
    before, printouts = state_of(tab), []
    for has_backgrounds in [True, False]:
        printouts.append(Printout(tab, has_backgrounds, **options))
        work, picture = state_of(tab)
        assert work == before[0], f"printing changed {before[0]} to {work}"
        assert picture == before[1], "printing changed the screen"
    return printouts
