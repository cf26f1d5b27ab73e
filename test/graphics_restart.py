#!/usr/bin/env python3
"""Ends Chromium's graphics process under the built site, and expects the same picture back.

No page test can do that, so this drives Chromium through DevTools.
"""
import contextlib
import functools
import http.server
import json
import os
import shutil
import subprocess
import sys
import tempfile
import threading

CHROMIUM = (
    os.environ.get("CHROME") or os.environ.get("CHROME_PATH")
    or shutil.which("chromium") or shutil.which("chromium-browser")
)

# The page's frames go on, but the time that they're given moves only during `play`. So the picture
# holds still whether or not the game is paused. While it's `hidden` it gets none, like a hidden tab.
PRELUDE = """
const nextFrame = requestAnimationFrame.bind(window);
let clock = 0, hidden = false;
window.requestAnimationFrame = draw =>
  nextFrame(() => hidden ? requestAnimationFrame(draw) : draw(clock));
async function nextFrames(count, step = 0) {
  for (let i = 0; i < count; i++) {
    clock += step;
    await new Promise(nextFrame);
  }
}

const play = seconds => nextFrames(seconds * 4, 250);

async function press(label) {
  const find = () => [...document.querySelectorAll("button")]
    .find(it => (it.ariaLabel ?? it.textContent) === label);
  while (!find()) await nextFrames(1);
  find().click();
  await nextFrames(3);
}

// The share of the pixels that plainly differ between two screenshots.
async function difference(...pictures) {
  const [one, other] = await Promise.all(pictures.map(async png => {
    const bytes = Uint8Array.from(atob(png), it => it.charCodeAt(0));
    const image = await createImageBitmap(new Blob([bytes]));
    const pen = new OffscreenCanvas(image.width, image.height)
      .getContext("2d", { willReadFrequently: true });
    pen.drawImage(image, 0, 0);
    return pen.getImageData(0, 0, image.width, image.height).data;
  }));
  let differing = 0;
  for (let i = 0; i < one.length; i += 4) {
    if ([0, 1, 2].some(c => Math.abs(one[i + c] - other[i + c]) > 8)) differing++;
  }

  return differing / (one.length / 4);
}
"""


def skip(reason):
    with open(os.environ["SKIP_FILE"], "w") as file:
        file.write(reason)
    sys.exit(0)


class Tab:
    def __init__(self, browser):
        self.browser, self.unread, self.calls = browser, b"", 0
        target = self.call("Target.createTarget", url="about:blank")["targetId"]
        self.session = self.call("Target.attachToTarget", targetId=target, flatten=True)["sessionId"]

    def call(self, method, session=None, **params):
        self.calls += 1
        request = {"id": self.calls, "method": method, "params": params}
        if session:
            request["sessionId"] = session
        self.browser.stdin.write(json.dumps(request).encode() + b"\0")
        self.browser.stdin.flush()
        while True:
            while b"\0" not in self.unread:
                more = self.browser.stdout.read1()
                assert more, f"Chromium went away, or took too long, in {method}"
                self.unread += more
            message, self.unread = self.unread.split(b"\0", 1)
            reply = json.loads(message)
            if reply.get("id") == self.calls:
                assert "error" not in reply, reply
                return reply["result"]

    def run(self, code):
        reply = self.call(
            "Runtime.evaluate", self.session,
            expression=f"(async () => {{ {code} }})()", awaitPromise=True, returnByValue=True,
        )
        assert "exceptionDetails" not in reply, reply
        return reply["result"].get("value")

    def picture(self):
        self.run("document.getAnimations().forEach(it => it.finish()); await nextFrames(2)")
        return self.call("Page.captureScreenshot", self.session)["data"]

    def difference_from(self, earlier):
        return self.run(f"return difference('{earlier}', '{self.picture()}')")

    def restart_graphics(self):
        """Shows the page again, and returns a few frames after its canvas is back."""
        self.run("""
          window.restored = new Promise(resolve => {
            const limit = setTimeout(resolve, 30000, false);
            const canvas = document.querySelector("canvas");
            canvas.oncontextlost = () => clearTimeout(limit);
            canvas.oncontextrestored = () => resolve(true);
          });
        """)
        self.call("Browser.crashGpuProcess")
        if not self.run("return restored"):
            skip("This Chromium doesn't lose a canvas with its graphics process.")
        self.run("await nextFrames(5); hidden = false; await nextFrames(5)")


@contextlib.contextmanager
def open_game(address, save=None):
    with tempfile.TemporaryDirectory(ignore_cleanup_errors=True) as profile:
        # DevTools wants its pipes as descriptors 3 and 4.
        browser = subprocess.Popen(
            ["sh", "-c", 'exec "$@" 3<&0 4>&1 </dev/null >/dev/null', "sh", CHROMIUM, "--headless",
             "--no-sandbox", "--remote-debugging-pipe", "--disable-background-networking",
             f"--user-data-dir={profile}"],
            stdin=subprocess.PIPE, stdout=subprocess.PIPE, stderr=subprocess.DEVNULL,
        )
        watchdog = threading.Timer(180, browser.kill)
        watchdog.start()
        try:
            tab = Tab(browser)
            prelude = PRELUDE
            if save:
                prelude += f"localStorage.setItem('season', '{json.dumps(save)}');"
            tab.call("Page.enable", tab.session)
            tab.call("Page.addScriptToEvaluateOnNewDocument", tab.session, source=prelude)

            # In a window this short, a night shows the dunes beyond the beach too.
            tab.call(
                "Emulation.setDeviceMetricsOverride", tab.session,
                width=800, height=320, deviceScaleFactor=1, mobile=False,
            )
            tab.call("Page.navigate", tab.session, url=address)
            tab.run("while (!document.querySelector('canvas')) await nextFrames(1); await play(1)")
            yield tab
        finally:
            watchdog.cancel()
            browser.terminate()
            browser.wait()


def expect_the_same(tab, earlier, when):
    share = tab.difference_from(earlier)
    print(f"{when}: {share:.2%} of the picture differs")
    assert share < 0.005, f"the picture didn't come back {when}"


def check_a_paused_night(address):
    with open_game(address) as tab:
        tab.run("await press('Begin the first night'); await play(3)")
        before = tab.picture()
        tab.run("await press('Pause')")
        tab.restart_graphics()
        tab.run("await press('Carry on')")
        expect_the_same(tab, before, "after a pause")
        tab.run("while (!document.querySelector('.face.ears-nest')) await play(1)")


def check_a_screen(address, when, steps="", save=None):
    with open_game(address, save) as tab:
        tab.run(steps + "; await play(3)")
        before = tab.picture()
        tab.restart_graphics()
        expect_the_same(tab, before, when)
        tab.run("hidden = true")
        tab.restart_graphics()
        expect_the_same(tab, before, f"{when}, the second time and while hidden")


class QuietHandler(http.server.SimpleHTTPRequestHandler):
    def log_message(self, *_):
        pass


if not CHROMIUM:
    skip("There's no Chromium.")

handler = functools.partial(QuietHandler, directory=os.environ["SITE"])
server = http.server.ThreadingHTTPServer(("127.0.0.1", 0), handler)
threading.Thread(target=server.serve_forever, daemon=True).start()
site = f"http://127.0.0.1:{server.server_port}/"
check_a_screen(site, "during a night", steps="await press('Begin the first night')")
check_a_screen(site, "at the title")
check_a_screen(site, "at a dusk", save={"nights_done": 1})
check_a_screen(site, "at an ending", save={"nights_done": 5})
check_a_paused_night(site)
