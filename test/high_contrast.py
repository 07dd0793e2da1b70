#!/usr/bin/env python3
"""With forced colors on, sees that whatever is chosen is marked by more than its color.

A page test can't force colors, so this drives Chromium itself, on the site that $SITE names.
"""
import functools
import http.server
import json
import os
import shutil
import signal
import subprocess
import tempfile
import threading
import time


class Quiet(http.server.SimpleHTTPRequestHandler):
    def log_message(self, *_):
        pass


class Tab:
    def __init__(self, chromium):
        self.chromium, self.session, self.asked, self.unread = chromium, None, 0, b""
        target = self.call("Target.createTarget", url="about:blank")["targetId"]
        self.session = self.call("Target.attachToTarget", targetId=target, flatten=True)["sessionId"]

    def call(self, method, **params):
        self.asked += 1
        request = {"id": self.asked, "method": method, "params": params}
        if self.session:
            request["sessionId"] = self.session
        self.chromium.stdin.write(json.dumps(request).encode() + b"\0")
        while True:
            while b"\0" not in self.unread:
                more = self.chromium.stdout.read(1 << 20)
                assert more, "Chromium has ended"
                self.unread += more
            message, self.unread = self.unread.split(b"\0", 1)
            reply = json.loads(message)
            if reply.get("id") == self.asked:
                assert "error" not in reply and "exceptionDetails" not in reply["result"], reply
                return reply["result"]

    def run(self, code):
        answer = self.call("Runtime.evaluate", expression=code, returnByValue=True, awaitPromise=True)
        return answer["result"].get("value")

    def press(self, text):
        self.run(f"""[...document.querySelectorAll("button, label")]
          .find(it => it.textContent.trim() == {json.dumps(text)}).click()""")

    def open(self, address, scheme):
        self.call("Emulation.setEmulatedMedia", features=[
            {"name": "forced-colors", "value": "active"},
            {"name": "prefers-color-scheme", "value": scheme},
        ])
        self.call("Page.navigate", url=address)
        while not self.run("document.querySelector('.entry dd') != null"):
            time.sleep(0.05)

        # With the pictures blank, only a mark can tell two choices' pictures apart.
        self.run("""document.adoptedStyleSheets = [new CSSStyleSheet()]
          document.adoptedStyleSheets[0].replaceSync("canvas { opacity: 0 }")""")

    def shape(self, choice):
        """Which pixels in and around a choice stand out from its background, whatever their color."""
        clip = self.run(f"""{{
          const box = ({choice}).closest("label").getBoundingClientRect()
          const [x, y] = [Math.round(box.x + scrollX) - 3, Math.round(box.y + scrollY) - 3];
          ({{ x, y, width: Math.round(box.width) + 6, height: Math.round(box.height) + 6, scale: 1 }})
        }}""")
        png = self.call("Page.captureScreenshot", clip=clip)["data"]
        return set(self.run(f"""(async () => {{
          const bytes = Uint8Array.from(atob("{png}"), letter => letter.charCodeAt(0))
          const picture = await createImageBitmap(new Blob([bytes]))
          const pen = new OffscreenCanvas(picture.width, picture.height).getContext("2d")
          pen.drawImage(picture, 0, 0)
          const {{ data }} = pen.getImageData(0, 0, picture.width, picture.height)
          const light = at => data[4 * at] + data[4 * at + 1] + data[4 * at + 2]
          return [...Array(data.length / 4).keys()].filter(at => Math.abs(light(at) - light(0)) > 200)
        }})()"""))


# A mark is at least this many pixels.
LEAST_MARK = 40


def expect_mark(tab, row, place):
    """Compares a choice with itself, chosen and not, and with the focus and without."""
    choice = f"document.querySelectorAll({json.dumps(row)})[{place}]"
    other = f"document.querySelectorAll({json.dumps(row)})[{0 if place else 1}]"
    shapes = []
    for chosen in other, choice:
        tab.run(f"{chosen}.click(); document.activeElement.blur()")
        shapes.append(tab.shape(choice))
        tab.run(f"{choice}.focus({{ focusVisible: true }})")
        shapes.append(tab.shape(choice))
    plain, focused, chosen, both = shapes
    what = f"choice {place} of {row}"
    assert len(chosen - plain) >= LEAST_MARK, f"nothing marks {what}"
    assert len(chosen - focused) >= LEAST_MARK, f"the focus ring could pass for the mark on {what}"
    assert len(both - focused) >= LEAST_MARK, f"the focus ring hides the mark on {what}"
    assert len(both - chosen) >= LEAST_MARK, f"the mark hides the focus ring on {what}"


def expect_marks(tab, within):
    """Tries the last choice of every row that's there."""
    names = tab.run(f"[...document.querySelectorAll('{within} [type=radio]')].map(it => it.name)")
    for name in dict.fromkeys(names):
        expect_mark(tab, f"[name={name}]", names.count(name) - 1)
    return set(names)


def check(tab):
    for _ in range(2):
        tab.press("Add a coin")
    expect_mark(tab, "[name=Coin]", 1)
    expect_mark(tab, "[name=Headwear]", 3)
    tried = expect_marks(tab, ".tray")
    for step in tab.run("[...document.querySelectorAll('[role=tab]')].map(it => it.textContent)"):
        tab.press(step)
        tried |= expect_marks(tab, ".panel")
    tab.press("Photograph")
    tried |= expect_marks(tab, "dialog")
    assert tried >= {"Coin", "Headwear", "Emblem", "Metal", "Subject", "Backdrop"}, tried


def main():
    signal.signal(signal.SIGALRM, lambda *_: exit("high_contrast.py took too long"))
    signal.alarm(240)
    handler = functools.partial(Quiet, directory=os.environ["SITE"])
    server = http.server.ThreadingHTTPServer(("127.0.0.1", 0), handler)
    threading.Thread(target=server.serve_forever, daemon=True).start()
    names = [os.environ.get("CHROME"), os.environ.get("CHROME_PATH"), "chromium", "google-chrome"]
    program = next(name for name in names if name and shutil.which(name))
    for scheme in "dark", "light":
        with tempfile.TemporaryDirectory(ignore_cleanup_errors=True) as profile:
            # Chromium takes its commands on descriptor 3, and answers on 4.
            chromium = subprocess.Popen(
                ["sh", "-c", 'exec "$@" 3<&0 4>&1 >/dev/null 2>&1', "-", program, "--headless",
                 "--no-sandbox", "--remote-debugging-pipe", "--window-size=1280,1000",
                 f"--user-data-dir={profile}"],
                stdin=subprocess.PIPE, stdout=subprocess.PIPE, bufsize=0)
            try:
                tab = Tab(chromium)
                tab.open(f"http://127.0.0.1:{server.server_port}/", scheme)
                check(tab)
            finally:
                chromium.terminate()
                chromium.wait()


main()
