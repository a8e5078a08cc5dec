#!/usr/bin/env python3
"""Opens the slowest audits in the built site, and checks that each appears within two seconds."""
import http.server, json, os, queue, shutil, signal, subprocess, sys, tempfile, threading, zlib

sys.dont_write_bytecode = True
from chromium import take_turn

LIMIT_MS = 2000
TYPED = "1_7_4_10_2_8_5_11_3_9_6_12"
RISING = [8, 12, 16, 20, 24, 24, 24, 24, 24, 24]

# Each has ten passes on 660 axles, in its audit, its remedy or both.
AUDITS = [
    ("unbrushed", [f"{torque}_{TYPED}" for torque in RISING], "brush the dirty threads first."),
    ("unbrushed", [f"{torque}_circle" for torque in [8] * 6 + [12, 24]], "the last pass twice."),
    ("unbrushed", ["40_circle"] * 10, "No mix"),
    ("brushed", [f"{torque}_crisscross" for torque in RISING], "Approved"),
]

# Loads each link afresh, and takes the best of three in case the machine is busy.
STOPWATCH = """<!doctype html><body><script type="module">
async function time(link) {
  const frame = Object.assign(document.createElement("iframe"), { src: "/#" + link })
  const start = performance.now()
  document.body.replaceChildren(frame)
  for (;;) {
    await new Promise(resolve => setTimeout(resolve, 5))
    const results = frame.contentDocument.querySelector(".results")
    if (results) return { ms: performance.now() - start, text: results.innerText }
  }
}
const best = []
for (const link of LINKS) {
  const tries = [await time(link), await time(link), await time(link)]
  best.push(tries.sort((a, b) => a.ms - b.ms)[0])
}
await fetch("/times", { method: "POST", body: JSON.stringify(best) })
</script>"""


def link(brushing, passes):
    bare = f"audit.axle.{brushing}.{'-'.join(passes)}"
    return f"{len(bare)}-{zlib.crc32(bare.encode())}.{bare}"


reports = queue.Queue()


class Site(http.server.SimpleHTTPRequestHandler):
    def __init__(self, *args):
        super().__init__(*args, directory=os.environ["SITE"])

    def do_GET(self):
        if self.path != "/stopwatch":
            return super().do_GET()
        links = [link(brushing, passes) for brushing, passes, _ in AUDITS]
        self.send_response(200)
        self.send_header("Content-Type", "text/html")
        self.end_headers()
        self.wfile.write(STOPWATCH.replace("LINKS", json.dumps(links)).encode())

    def do_POST(self):
        reports.put(json.loads(self.rfile.read(int(self.headers["Content-Length"]))))
        self.send_response(204)
        self.end_headers()

    def log_message(self, *args):
        pass


take_turn(is_alone=True)
server = http.server.ThreadingHTTPServer(("127.0.0.1", 0), Site)
threading.Thread(target=server.serve_forever, daemon=True).start()
chromium = os.environ.get("CHROME_PATH") or shutil.which("chromium")
with tempfile.TemporaryDirectory(ignore_cleanup_errors=True) as profile:
    address = f"http://127.0.0.1:{server.server_port}/stopwatch"
    command = [chromium, "--headless", "--no-sandbox", f"--user-data-dir={profile}", address]
    browser = subprocess.Popen(command, stderr=subprocess.DEVNULL, start_new_session=True)
    try:
        times = reports.get(timeout=55)
    finally:
        os.killpg(browser.pid, signal.SIGKILL)
        browser.wait()

is_good = True
for (brushing, passes, expected), found in zip(AUDITS, times, strict=True):
    print(f"{found['ms']:.0f} ms for {len(passes)} passes, {brushing}: {found['text'].splitlines()[0]}")
    is_good = is_good and found["ms"] < LIMIT_MS and expected in found["text"]
sys.exit(0 if is_good else 1)
