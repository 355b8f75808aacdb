"""Drives the built site in Chromium, on the real clock, which the page tests don't have."""
import contextlib, functools, http.server, json, os, shutil, subprocess, sys, tempfile, threading, time


class Site(http.server.SimpleHTTPRequestHandler):
    def do_GET(self):
        if not os.path.isfile(self.translate_path(self.path)):
            self.path = "/index.html"
        super().do_GET()

    def log_message(self, *_):
        pass


class Tab:
    def __init__(self, browser):
        self.browser, self.unread, self.calls, self.session = browser, b"", 0, {}
        target = self.call("Target.createTarget", url="about:blank")
        self.session = self.call("Target.attachToTarget", **target, flatten=True)

    def call(self, method, **params):
        self.calls += 1
        request = {"id": self.calls, "method": method, "params": params, **self.session}
        self.browser.stdin.write(json.dumps(request).encode() + b"\0")
        self.browser.stdin.flush()
        while True:
            while b"\0" not in self.unread:
                self.unread += self.browser.stdout.read1() or sys.exit("Chromium has gone.")
            message, self.unread = self.unread.split(b"\0", 1)
            reply = json.loads(message)
            if reply.get("id") == self.calls:
                assert "error" not in reply, reply
                return reply["result"]

    def run(self, code):
        reply = self.call("Runtime.evaluate", expression=code, awaitPromise=True, returnByValue=True)
        assert "exceptionDetails" not in reply, reply
        return reply["result"].get("value")

    def texts(self, selector):
        found = self.run(f"[...document.querySelectorAll({json.dumps(selector)})].map(it => it.innerText)")
        return [" ".join(text.split()) for text in found]

    def wait_for(self, selector, text=""):
        """Returns the position of the first match that has this text, once that's been painted."""
        deadline = time.monotonic() + 120
        while not (found := [at for at, it in enumerate(self.texts(selector)) if text in it]):
            assert time.monotonic() < deadline, f"no {selector} came to have {text!r}"
            time.sleep(0.02)
        self.wait_for_paint()
        return found[0]

    def wait_for_paint(self):
        self.run("new Promise(done => requestAnimationFrame(() => setTimeout(done)))")

    def click(self, selector, text=""):
        at = self.wait_for(selector, text)
        self.run(f"document.querySelectorAll({json.dumps(selector)})[{at}].click()")

    def choose_file(self, contents, name="delays.csv"):
        self.wait_for("input[type=file]")
        self.run(f"""{{
          const field = document.querySelector("input[type=file]"), chosen = new DataTransfer()
          chosen.items.add(new File([{json.dumps(contents)}], {json.dumps(name)}))
          field.files = chosen.files
          field.dispatchEvent(new Event("change", {{ bubbles: true }}))
        }}""")


def go_to(tab, screen):
    tab.click("nav a", screen)
    tab.wait_for("title", f"{screen} ·")


def choose(tab, item):
    tab.click("[aria-label='Daybook menu']")
    tab.click("[role^=menuitem]", item)


@contextlib.contextmanager
def open_site():
    chromium = os.environ.get("CHROME_PATH") or shutil.which("chromium") or sys.exit("No Chromium.")
    handler = functools.partial(Site, directory=os.environ["SITE"])
    server = http.server.ThreadingHTTPServer(("127.0.0.1", 0), handler)
    threading.Thread(target=server.serve_forever, daemon=True).start()
    with tempfile.TemporaryDirectory(ignore_cleanup_errors=True) as profile:
        flags = ["--headless", "--remote-debugging-pipe", "--window-size=1280,800", f"--user-data-dir={profile}"]
        if os.environ.get("STET_NO_BROWSER_SANDBOX") == "1":
            flags.append("--no-sandbox")

        # Chromium takes its commands on descriptor 3, and answers on 4.
        command = ["sh", "-c", 'exec "$0" "$@" 3<&0 4>&1 >/dev/null 2>&1', chromium, *flags]
        with subprocess.Popen(command, stdin=subprocess.PIPE, stdout=subprocess.PIPE) as browser:
            try:
                tab = Tab(browser)
                tab.call("Page.navigate", url=f"http://127.0.0.1:{server.server_port}/")
                yield tab
            finally:
                browser.terminate()
