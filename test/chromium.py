"""Drives the built site in a real Chromium, for what a page test can't set up: a page that's
restored on Back, tabs in separate processes, and the browser's own font size."""

import contextlib
import functools
import http.server
import json
import os
import select
import shutil
import subprocess
import tempfile
import threading
import time

PATIENCE = 30  # seconds


class QuietHandler(http.server.SimpleHTTPRequestHandler):
    def log_message(self, *_):
        pass


@contextlib.contextmanager
def browser():
    """Serves $SITE on the loopback address, and starts a browser with nothing saved."""
    handler = functools.partial(QuietHandler, directory=os.environ["SITE"])
    with http.server.ThreadingHTTPServer(("127.0.0.1", 0), handler) as server:
        threading.Thread(target=server.serve_forever, daemon=True).start()
        with tempfile.TemporaryDirectory(ignore_cleanup_errors=True) as profile:
            chromium = Browser(f"http://127.0.0.1:{server.server_port}", profile)
            try:
                yield chromium
            finally:
                chromium.close()
                server.shutdown()


class Browser:
    def __init__(self, site, profile):
        self.site, self.last_id, self.unread = site, 0, b""
        program = os.environ.get("CHROME_PATH") or shutil.which("chromium") or "google-chrome"

        # Chromium takes its orders on descriptor 3 and answers on 4. Root can't have its sandbox,
        # and it's shown nothing but this site.
        self.process = subprocess.Popen(
            ["sh", "-c", 'exec "$@" 3<&0 4>&1 </dev/null >/dev/null 2>&1', "sh", program,
             "--headless", "--no-sandbox", "--remote-debugging-pipe", "--disable-gpu",
             "--disable-dev-shm-usage", "--disable-background-networking",
             f"--user-data-dir={profile}"],
            stdin=subprocess.PIPE, stdout=subprocess.PIPE, bufsize=0)

    def call(self, method, session=None, **params):
        self.last_id += 1
        order = {"id": self.last_id, "method": method, "params": params}
        if session:
            order["sessionId"] = session
        self.process.stdin.write(json.dumps(order).encode() + b"\0")
        while (answer := self.next_message()).get("id") != self.last_id:
            pass
        if "error" in answer:
            raise RuntimeError(f"{method}: {answer['error']}")
        return answer["result"]

    def next_message(self):
        while b"\0" not in self.unread:
            is_ready = select.select([self.process.stdout], [], [], PATIENCE)[0]
            more = self.process.stdout.read(1 << 16) if is_ready else b""
            assert more, "Chromium doesn't answer"
            self.unread += more
        message, self.unread = self.unread.split(b"\0", 1)
        return json.loads(message)

    def open_tab(self):
        target = self.call("Target.createTarget", url="about:blank")["targetId"]
        tab = Tab(self, self.call("Target.attachToTarget", targetId=target, flatten=True))
        tab.resize(1280, 800)
        tab.visit("/")
        return tab

    def close(self):
        self.process.stdin.close()
        try:
            self.process.wait(PATIENCE)
        finally:
            self.process.kill()


class Tab:
    def __init__(self, chromium, attached):
        self.site = chromium.site
        self.call = functools.partial(chromium.call, session=attached["sessionId"])

    def ask(self, script):
        answer = self.call(
            "Runtime.evaluate", expression=script, returnByValue=True, awaitPromise=True)
        assert "exceptionDetails" not in answer, f"{script}: {answer['result']}"
        return answer["result"].get("value")

    def wait_until(self, script):
        deadline = time.monotonic() + PATIENCE
        while time.monotonic() < deadline:
            # A question gets an error while one page is giving way to the next.
            with contextlib.suppress(RuntimeError):
                if self.ask(f"Boolean({script})"):
                    return
            time.sleep(0.02)
        raise AssertionError(f"never true: {script}\n{self.ask('document.body.innerText')}")

    def settle(self):
        self.ask("new Promise(done => requestAnimationFrame(() => requestAnimationFrame(done)))")

    def navigate(self, method, **params):
        left = self.ask("performance.timeOrigin")
        self.call(method, **params)
        self.wait_until(f"performance.timeOrigin != {left} && document.querySelector('.field')")
        self.settle()

    def visit(self, address):
        self.navigate("Page.navigate", url=self.site + address)

    def go(self, steps):
        """Back is -1, and Forward is 1."""
        history = self.call("Page.getNavigationHistory")
        entry = history["entries"][history["currentIndex"] + steps]
        self.navigate("Page.navigateToHistoryEntry", entryId=entry["id"])

    def resize(self, width, height):
        self.call("Emulation.setDeviceMetricsOverride",
                  width=width, height=height, deviceScaleFactor=1, mobile=False)

    def texts(self, selector):
        return self.ask(f"{matches(selector)}.map(it => it.textContent.trim())")

    def mouse(self, kind, x, y):
        self.call("Input.dispatchMouseEvent", type=kind, x=x, y=y, button="left", clickCount=1)

    def press(self, element):
        """Scrolls to an element and clicks it, as long as nothing hides it."""
        self.wait_until(element)
        x, y, is_on_top = self.ask(f"""(it => {{
            it.scrollIntoView({{block: 'nearest'}})
            const box = it.getBoundingClientRect()
            const [x, y] = [box.x + box.width / 2, box.y + box.height / 2]
            return [x, y, it.contains(document.elementFromPoint(x, y))]
        }})({element})""")
        assert is_on_top, f"can't be pressed: {element}"
        self.mouse("mousePressed", x, y)
        self.mouse("mouseReleased", x, y)
        self.settle()

    def click(self, label):
        is_named = f"(it.ariaLabel ?? it.textContent).trim() == {json.dumps(label)}"
        self.press(f"{matches('button')}.find(it => {is_named})")

    def pick(self, title):
        is_named = f"it.textContent == {json.dumps(title)}"
        self.press(f"{matches('.situations .name')}.find(it => {is_named})")

    def open_title(self):
        [title] = self.texts(".situations [aria-selected=true] .name")
        return title

    def run_to_end(self):
        """Returns the result's headline."""
        self.click("Run the play")
        self.skip_to_end()
        return self.texts(".result h2")[0]

    def skip_to_end(self):
        self.ask("""(it => {
            it.value = it.max
            it.dispatchEvent(new Event('input', {bubbles: true}))
        })(document.querySelector('[aria-label="Replay time"]'))""")
        self.wait_until("document.querySelector('.result')")
        self.settle()


def matches(selector):
    return f"[...document.querySelectorAll({json.dumps(selector)})]"
