"""Drives the built page in Chromium, for what a page test can't set or see. Every script here uses it."""
import base64
import contextlib
import functools
import http.server
import json
import os
import shutil
import subprocess
import tempfile
import threading
import time

# Python can't read a PNG, so the browser does. This takes base64, and gives four bytes a pixel in base64.
DECODE_PNG = """async png => {
  const picture = await createImageBitmap(new Blob([Uint8Array.from(atob(png), it => it.charCodeAt(0))]))
  const pen = new OffscreenCanvas(picture.width, picture.height).getContext("2d")
  pen.drawImage(picture, 0, 0)
  const bytes = pen.getImageData(0, 0, picture.width, picture.height).data
  return btoa(Array.from(bytes, it => String.fromCharCode(it)).join(""))
}"""


class Files(http.server.SimpleHTTPRequestHandler):
    def log_message(self, *_):
        pass


class Tab:
    def __init__(self, browser, address):
        self.browser, self.address, self.session, self.sent = browser, address, None, 0
        target = self.call("Target.createTarget", url="about:blank")
        self.session = self.call("Target.attachToTarget", **target, flatten=True)["sessionId"]

    def call(self, method, **params):
        """Makes a call of the DevTools protocol, whose messages each end in a zero byte."""
        self.sent += 1
        message = {"id": self.sent, "method": method, "params": params}
        if self.session:
            message["sessionId"] = self.session
        self.browser.stdin.write(json.dumps(message).encode() + b"\0")
        self.browser.stdin.flush()
        while True:
            reply = json.loads(bytes(iter(lambda: self.browser.stdout.read(1)[0], 0)))
            if reply.get("id") == self.sent:
                assert "error" not in reply, reply
                return reply["result"]

    def run(self, code):
        reply = self.call("Runtime.evaluate", expression=code, returnByValue=True, awaitPromise=True)
        assert "exceptionDetails" not in reply, reply
        return reply["result"].get("value")

    def wait_for(self, selector):
        deadline = time.monotonic() + 60
        while not self.run(f"document.querySelector({selector!r}) !== null"):
            assert time.monotonic() < deadline, f"{selector} never appeared"
            time.sleep(0.05)

    def resize(self, width, height):
        self.call("Emulation.setDeviceMetricsOverride", width=width, height=height, deviceScaleFactor=1, mobile=False)

    def set_media(self, features):
        """Sets what media queries find. Motion is always reduced, so that a picture is of the page at rest."""
        features = {**features, "prefers-reduced-motion": "reduce"}
        self.call("Emulation.setEmulatedMedia", features=[{"name": name, "value": it} for name, it in features.items()])

    def visit(self, path):
        self.run("document.body?.replaceChildren()")
        self.call("Page.navigate", url=self.address + path)
        self.wait_for("canvas")

    def open_save(self, saved):
        """Opens the page with this as the browser's saved game."""
        self.visit("/")
        self.run(f"localStorage.setItem('game', {json.dumps(saved)!r})")
        self.visit("/")

    def click(self, selector):
        self.wait_for(selector)
        self.run(f"document.querySelector({selector!r}).scrollIntoView({{block: 'nearest'}})")
        box = self.box(selector)
        for kind in ["mousePressed", "mouseReleased"]:
            self.call("Input.dispatchMouseEvent", type=kind, button="left", clickCount=1,
                      x=box["x"] + box["width"] / 2, y=box["y"] + box["height"] / 2)

    def boxes(self, selector):
        boxes = self.run(f"[...document.querySelectorAll({selector!r})].map(it => it.getBoundingClientRect().toJSON())")
        return [{side: box[side] for side in ["x", "y", "width", "height"]} for box in boxes]

    def box(self, selector):
        return self.boxes(selector)[0]

    def texts(self, selector):
        return self.run(f"[...document.querySelectorAll({selector!r})].map(it => it.textContent)")

    def screenshot(self, box):
        """Returns a PNG, in base64."""
        return self.call("Page.captureScreenshot", clip={**box, "scale": 1})["data"]

    def pixels(self, box):
        """Returns what's painted in a box, as rows of (red, green, blue)."""
        box = {side: round(size) for side, size in box.items()}
        rgba = base64.b64decode(self.run(f"({DECODE_PNG})({self.screenshot(box)!r})"))
        colors = [tuple(rgba[at:at + 3]) for at in range(0, len(rgba), 4)]
        assert len(colors) == box["width"] * box["height"]
        return [colors[at:at + box["width"]] for at in range(0, len(colors), box["width"])]


@contextlib.contextmanager
def open_tab():
    files = functools.partial(Files, directory=os.environ["SITE"])
    server = http.server.ThreadingHTTPServer(("127.0.0.1", 0), files)
    threading.Thread(target=server.serve_forever, daemon=True).start()
    program = os.environ.get("CHROME_PATH") or shutil.which("chromium") or "google-chrome"
    with tempfile.TemporaryDirectory(ignore_cleanup_errors=True) as profile:
        flags = ["--headless", "--remote-debugging-pipe", f"--user-data-dir={profile}"]
        if os.environ.get("STET_NO_BROWSER_SANDBOX"):
            flags.append("--no-sandbox")

        # Chromium takes calls on descriptor 3, and answers on 4.
        browser = subprocess.Popen(["sh", "-c", 'exec "$@" 3<&0 4>&1 >/dev/null 2>&1', "sh", program, *flags],
                                   stdin=subprocess.PIPE, stdout=subprocess.PIPE)
        try:
            yield Tab(browser, f"http://127.0.0.1:{server.server_port}")
        finally:
            browser.terminate()
            browser.wait()
            server.shutdown()
