"""Drives the built page in Chromium, through its debugging pipe, for the scripts beside this."""
import functools, http.server, json, os, shutil, subprocess, sys, tempfile, threading, time


class QuietHandler(http.server.SimpleHTTPRequestHandler):
    def log_message(self, *_):
        pass


class Tab:
    def __init__(self, chromium, profile):
        # Chromium reads its commands from descriptor 3, and writes its replies to 4.
        self.process = subprocess.Popen(
            ["sh", "-c", 'exec "$@" 3<&0 4>&1 </dev/null >/dev/null 2>&1', "sh", chromium,
             "--headless", "--no-sandbox", "--mute-audio", "--remote-debugging-pipe",
             "--autoplay-policy=document-user-activation-required", "--window-size=1280,1000",
             f"--user-data-dir={profile}"],
            stdin=subprocess.PIPE, stdout=subprocess.PIPE, bufsize=0)
        self.unread, self.last_id, self.session = b"", 0, {}
        target = self.call("Target.createTarget", url="about:blank")
        self.session = self.call("Target.attachToTarget", flatten=True, **target)

    def call(self, method, **params):
        self.last_id += 1
        command = {"id": self.last_id, "method": method, "params": params, **self.session}
        self.process.stdin.write(json.dumps(command).encode() + b"\0")
        while True:
            while b"\0" not in self.unread:
                self.unread += self.process.stdout.read(65536) or sys.exit("Chromium has gone")
            text, self.unread = self.unread.split(b"\0", 1)
            reply = json.loads(text)
            if reply.get("id") == self.last_id:
                return reply["result"]

    def value(self, expression):
        reply = self.call("Runtime.evaluate", expression=expression, returnByValue=True)
        return None if "exceptionDetails" in reply else reply["result"].get("value")

    def wait_for(self, expression):
        deadline = time.monotonic() + 30
        while not self.value(expression):
            assert time.monotonic() < deadline, f"never true: {expression}"
            time.sleep(0.1)

    def resize(self, width, height):
        self.call("Emulation.setDeviceMetricsOverride",
                  width=width, height=height, deviceScaleFactor=1, mobile=True)
        self.wait_for(f"innerWidth == {width} && innerHeight == {height}")

    def middle(self, selector):
        box = self.value(f"document.querySelector('{selector}').getBoundingClientRect().toJSON()")
        return {"x": box["x"] + box["width"] / 2, "y": box["y"] + box["height"] / 2}

    def touch(self, kind, selector):
        self.call("Input.dispatchTouchEvent", type=kind, touchPoints=[self.middle(selector)])

    def lift(self):
        self.call("Input.dispatchTouchEvent", type="touchEnd", touchPoints=[])

    def tap(self, selector):
        self.touch("touchStart", selector)
        self.lift()

    def press(self, key):
        for kind in ["keyDown", "keyUp"]:
            self.call("Input.dispatchKeyEvent", type=kind, key=key)

    def close(self):
        self.session = {}
        self.call("Browser.close")
        self.process.wait()


def open_page(tab, address):
    tab.call("Page.navigate", url=address)
    tab.wait_for(f"location.href == '{address}' && !!document.querySelector('.car')")


def run(checks, first):
    """Gives each check the page, newly loaded on a touch screen, with `first` run before it."""
    chromium = os.environ.get("CHROME_PATH") or shutil.which("chromium")
    if not chromium:
        with open(os.environ["SKIP_FILE"], "w") as reason:
            reason.write("Chromium isn't installed")
        return

    handler = functools.partial(QuietHandler, directory=os.environ["SITE"])
    server = http.server.ThreadingHTTPServer(("127.0.0.1", 0), handler)
    threading.Thread(target=server.serve_forever, daemon=True).start()
    with tempfile.TemporaryDirectory(ignore_cleanup_errors=True) as profile:
        tab = Tab(chromium, profile)
        try:
            tab.call("Page.enable")
            tab.call("Emulation.setTouchEmulationEnabled", enabled=True)
            tab.call("Page.addScriptToEvaluateOnNewDocument", source=first)
            for check in checks:
                open_page(tab, f"http://127.0.0.1:{server.server_port}/?{check.__name__}")
                check(tab)
        finally:
            tab.close()
