"""Drives the built site in Chromium, for what the page tests' browser doesn't have."""
import contextlib, fcntl, http.server, json, os, shutil, signal, subprocess, sys, tempfile, threading, time, zlib


def wrapped(bare):
    """A record or an instruction, behind its size and checksum."""
    return f"{len(bare)}-{zlib.crc32(bare.encode())}.{bare}"


def take_turn(is_alone):
    """The scripts run side by side, but one that measures time needs the machine. A turn lasts until its script ends."""
    fcntl.flock(os.open(__file__, os.O_RDONLY), fcntl.LOCK_EX if is_alone else fcntl.LOCK_SH)


class Site(http.server.SimpleHTTPRequestHandler):
    def __init__(self, *args):
        super().__init__(*args, directory=os.environ["SITE"])

    def log_message(self, *args):
        pass


class Refused(Exception):
    pass


class Browser:
    """Speaks the DevTools protocol, which Chromium reads from descriptor 3 and writes to 4."""

    def __init__(self, process, port):
        self.process, self.port, self.sent, self.unread, self.questions = process, port, 0, b"", []

    def send(self, method, session=None, **params):
        self.sent += 1
        message = {"id": self.sent, "method": method, "params": params}
        if session:
            message["sessionId"] = session
        self.process.stdin.write(json.dumps(message).encode() + b"\0")
        self.process.stdin.flush()
        return self.sent

    def call(self, method, session=None, **params):
        number = self.send(method, session, **params)
        while (reply := self.receive()).get("id") != number:
            if reply.get("method") == "Page.javascriptDialogOpening":
                self.questions.append(reply["params"]["type"])
                self.send("Page.handleJavaScriptDialog", reply["sessionId"], accept=True)
        if "error" in reply:
            raise Refused(f"{method}: {reply['error']}")
        return reply["result"]

    def receive(self):
        while b"\0" not in self.unread:
            more = self.process.stdout.read1()
            assert more, "Chromium has stopped"
            self.unread += more
        message, self.unread = self.unread.split(b"\0", 1)
        return json.loads(message)


@contextlib.contextmanager
def open_browser():
    server = http.server.ThreadingHTTPServer(("127.0.0.1", 0), Site)
    threading.Thread(target=server.serve_forever, daemon=True).start()
    chromium = os.environ.get("CHROME_PATH") or shutil.which("chromium")
    with tempfile.TemporaryDirectory(ignore_cleanup_errors=True) as profile:
        flags = ["--headless", "--no-sandbox", "--remote-debugging-pipe", f"--user-data-dir={profile}"]
        flags.append("--disable-partial-raster")  # Otherwise a pixel can change by a shade when it's painted again.
        command = ["sh", "-c", 'exec "$@" 3<&0 4>&1 </dev/null >/dev/null 2>&1', "sh", chromium, *flags]
        process = subprocess.Popen(command, stdin=subprocess.PIPE, stdout=subprocess.PIPE, start_new_session=True)
        try:
            yield Browser(process, server.server_port)
        finally:
            os.killpg(process.pid, signal.SIGKILL)
            process.wait()


def expect(found, wanted):
    assert found == wanted, f"found {found}, and not {wanted}"


def run_checks(checks, is_alone=False):
    """Gives each check the browser, and exits with 1 if any fails."""
    take_turn(is_alone)
    is_good = True
    with open_browser() as browser:
        for check in checks:
            try:
                check(browser)
            except AssertionError as error:
                print(f"{check.__name__}: {error}")
                is_good = False
    sys.exit(0 if is_good else 1)


class Tab:
    def __init__(self, browser, target=None):
        self.browser = browser
        self.target = target or browser.call("Target.createTarget", url="about:blank", newWindow=True)["targetId"]
        self.session = browser.call("Target.attachToTarget", targetId=self.target, flatten=True)["sessionId"]
        self.call("Page.enable")
        self.resize(1280, 900)

    def call(self, method, **params):
        return self.browser.call(method, self.session, **params)

    def resize(self, width, height):
        self.call("Emulation.setDeviceMetricsOverride", width=width, height=height, deviceScaleFactor=1, mobile=False)

    def run(self, script):
        answer = self.call("Runtime.evaluate", expression=script, returnByValue=True, awaitPromise=True, userGesture=True)
        assert "exceptionDetails" not in answer, answer["exceptionDetails"]
        return answer["result"].get("value")

    def wait_for(self, script):
        deadline = time.monotonic() + 20
        while time.monotonic() < deadline:
            with contextlib.suppress(Refused):  # A tab refuses scripts while it's between two pages.
                if self.run(script):
                    return
            time.sleep(0.02)
        raise AssertionError(f"waited in vain for {script}")

    def settle(self):
        self.wait_for("new Promise(done => requestAnimationFrame(() => setTimeout(done, 0, true)))")

    def move(self, method, **params):
        """Takes the tab to another entry in its history, or loads this one again."""
        self.run("""window.hasLeft = true
            for (const name of ["pageshow", "popstate"]) addEventListener(name, () => hasLeft = false)""")
        self.call(method, **params)
        self.wait_for("""!window.hasLeft && document.readyState == "complete"
            && (location.pathname == "/icon.svg" || !!document.querySelector("main"))""")
        self.settle()

    def visit(self, address):
        self.move("Page.navigate", url=f"http://127.0.0.1:{self.browser.port}{address}")

    def visit_another_site(self):
        self.move("Page.navigate", url=f"http://localhost:{self.browser.port}/icon.svg")

    def open_copy(self):
        """Opens the page in a tab that starts with a copy of this one's storage, as a duplicate does."""
        self.run(f"void open('http://127.0.0.1:{self.browser.port}/', '', 'popup')")
        targets = self.browser.call("Target.getTargets")["targetInfos"]
        copy = Tab(self.browser, next(it["targetId"] for it in targets if it.get("openerId") == self.target))
        copy.wait_for("!!document.querySelector('main')")
        return copy

    def reload(self):
        self.move("Page.reload")

    def go(self, steps):
        """Goes Forward this many times, or Back if it's negative."""
        history = self.call("Page.getNavigationHistory")
        self.move("Page.navigateToHistoryEntry", entryId=history["entries"][history["currentIndex"] + steps]["id"])

    def click(self, label):
        self.run(f"""[...(document.querySelector("dialog[open]") ?? document).querySelectorAll("button, a, label")]
            .find(control => (control.ariaLabel ?? control.textContent.trim()) == {json.dumps(label)}).click()""")
        self.settle()

    def texts(self, selector):
        return self.run(f"[...document.querySelectorAll({json.dumps(selector)})].map(it => it.textContent.trim())")

    def close(self):
        self.browser.call("Target.closeTarget", targetId=self.target)
