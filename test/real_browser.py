#!/usr/bin/env python3
"""Tries the built site on what a page test can't do to it, by Chromium's DevTools protocol."""
import fcntl
import functools
import http.server
import itertools
import json
import os
import shutil
import subprocess
import tempfile
import threading
import time
import unittest


class Site(http.server.SimpleHTTPRequestHandler):
    def log_message(self, *_):
        pass


class Tab:
    def __init__(self, profile):
        # Chromium reads commands from descriptor 3, and replies on 4.
        (its_input, self.commands), (self.replies, its_output) = os.pipe(), os.pipe()
        ends = [fcntl.fcntl(end, fcntl.F_DUPFD, 10) for end in (its_input, its_output)]
        program = os.environ.get("CHROME") or os.environ.get("CHROME_PATH") or "chromium"
        # As root, it can't have its sandbox.
        options = ["--no-sandbox"] if os.geteuid() == 0 else []
        self.process = subprocess.Popen(
            [program, "--headless", "--remote-debugging-pipe", "--window-size=1000,700",
             f"--user-data-dir={profile}", *options],
            preexec_fn=lambda: (os.dup2(ends[0], 3), os.dup2(ends[1], 4)),
            close_fds=False, stdout=subprocess.DEVNULL, stderr=subprocess.DEVNULL)
        for end in [its_input, its_output, *ends]:
            os.close(end)
        self.unread, self.count, self.session = b"", 0, {}
        target = self.call("Target.createTarget", url="about:blank")
        self.session = self.call("Target.attachToTarget", flatten=True, **target)
        self.call("Page.enable")
        self.call("Emulation.setFocusEmulationEnabled", enabled=True)

    def call(self, method, **params):
        self.count += 1
        command = {"id": self.count, "method": method, "params": params, **self.session}
        os.write(self.commands, json.dumps(command).encode() + b"\0")
        while True:
            while b"\0" not in self.unread:
                more = os.read(self.replies, 65536)
                assert more, "Chromium has gone"
                self.unread += more
            text, self.unread = self.unread.split(b"\0", 1)
            reply = json.loads(text)
            if reply.get("id") == self.count:
                assert "error" not in reply, reply
                return reply["result"]

    def evaluate(self, code):
        reply = self.call("Runtime.evaluate", expression=code, returnByValue=True)
        assert "exceptionDetails" not in reply, reply
        return reply["result"].get("value")

    def expect_soon(self, condition):
        deadline = time.monotonic() + 15
        while not self.evaluate(f"Boolean({condition})"):
            assert time.monotonic() < deadline, f"this never became true: {condition}"
            time.sleep(0.05)

    def click(self, label):
        """Presses a button that leads to another screen, and waits for that."""
        button = f"[...document.querySelectorAll('button')].find(it => it.innerText == '{label}')"
        self.expect_soon(button)
        self.evaluate(f"{button}.click()")
        self.expect_soon(f"!{button}")


# Every page begins with a finished walk saved, and notes each canvas that it paints on.
PREPARATION = """
  localStorage.basilisk = '{"finished": {"garden": 7}}'
  window.pens = new Set()
  const getContext = HTMLCanvasElement.prototype.getContext
  HTMLCanvasElement.prototype.getContext = function (...given) {
    const pen = getContext.apply(this, given)
    pens.add(pen)
    return pen
  }
"""


def setUpModule():
    global tab, address
    handler = functools.partial(Site, directory=os.environ["SITE"])
    profile = tempfile.mkdtemp()
    unittest.addModuleCleanup(shutil.rmtree, profile, ignore_errors=True)
    tab = Tab(profile)
    unittest.addModuleCleanup(lambda: (tab.process.terminate(), tab.process.wait()))
    server = http.server.ThreadingHTTPServer(("127.0.0.1", 0), handler)
    threading.Thread(target=server.serve_forever, daemon=True).start()
    address = f"http://127.0.0.1:{server.server_port}/"
    tab.call("Page.addScriptToEvaluateOnNewDocument", source=PREPARATION)


def open_page(*clicks):
    tab.call("Page.navigate", url=address)
    for label in clicks:
        tab.click(label)


def color_at(x, y):
    """Code for the color at a spot of the canvas, in a garden's units."""
    return f"""(canvas => canvas?.getContext('2d')
      .getImageData({x} * canvas.width / 1280, {y} * canvas.width / 1280, 1, 1).data.join()
    )(document.querySelector('canvas'))"""


def reset_graphics():
    """Does to the canvases what the browser does when its graphics driver has been restarted."""
    tab.evaluate("""
      for (const pen of [...pens]) pen.reset()
      for (const pen of [...pens]) pen.canvas.dispatchEvent(new Event('contextrestored'))
    """)


class WipedCanvases(unittest.TestCase):
    def test_the_garden_has_its_sky_again(self):
        open_page("Set off")
        sky = color_at(1100, 20)
        tab.expect_soon(f"{sky}?.endsWith(',255')")
        before = tab.evaluate(sky)
        reset_graphics()
        tab.expect_soon(f"{sky} == '{before}'")

    def test_every_screen_looks_as_it_did_after_each_wipe(self):
        # In the first garden, these are on the sky, both banks and the gate, where nothing moves.
        spots = [(1100, 20), (300, 690), (1000, 690), (1149, 560)]
        colors = f"[{', '.join(color_at(x, y) for x, y in spots)}].join(' ')"
        for clicks in [[], ["Set off"], ["See his last picture"]]:
            with self.subTest(clicks=clicks):
                open_page(*clicks)
                tab.expect_soon(f"{colors}.endsWith(',255')")
                before = tab.evaluate(colors)
                for _ in range(2):
                    reset_graphics()
                    tab.expect_soon(f"{colors} == '{before}'")

    def test_the_map_and_its_pictures_look_as_they_did_after_a_wipe(self):
        open_page("Map")
        colors = """[...document.querySelectorAll('canvas')]
          .map(canvas => canvas.getContext('2d').getImageData(20, 20, 1, 1).data.join()).join(' ')"""
        tab.expect_soon(f"{colors}.split(' ').filter(it => it.endsWith(',255')).length == 9")
        before = tab.evaluate(colors)
        reset_graphics()
        tab.expect_soon(f"{colors} == '{before}'")


def watch_snail():
    """Starts a walk, and points at the snail. A glance then petrifies it, or a leaf in the way."""
    open_page("Set off")
    box = tab.evaluate("document.querySelector('canvas').getBoundingClientRect().toJSON()")
    spot = {"x": box["x"] + box["width"] * 960 / 1280, "y": box["y"] + box["height"] * 573 / 720}
    tab.call("Input.dispatchMouseEvent", type="mouseMoved", **spot)
    return spot


def use_buttons(spot, order):
    """Presses each button when it's first named, and lets it go when it's named again."""
    held = 0
    for button in order:
        bit = {"left": 1, "right": 2, "middle": 4}[button]
        held ^= bit
        change = "mousePressed" if held & bit else "mouseReleased"
        tab.call("Input.dispatchMouseEvent", type=change, button=button, buttons=held, **spot)


class Devices(unittest.TestCase):
    def test_the_key_that_lowers_his_shades_works_on_a_colemak_keyboard(self):
        watch_snail()
        for change in ["keyDown", "keyUp"]:
            tab.call("Input.dispatchKeyEvent", type=change, code="KeyS", key="r")
        tab.expect_soon("document.querySelector('.stones .taken')")

    def test_the_key_that_lowers_his_shades_is_not_r_in_the_pause_menu_on_a_colemak_keyboard(self):
        open_page("Set off")
        tab.expect_soon("document.querySelector('[aria-label=Pause]')")
        tab.evaluate("document.querySelector('[aria-label=Pause]').click()")
        tab.expect_soon("document.querySelector('dialog[open]')")

        # Once M has been heard, so has the key before it.
        for code, key in [("KeyS", "r"), ("KeyM", "m")]:
            for change in ["keyDown", "keyUp"]:
                tab.call("Input.dispatchKeyEvent", type=change, code=code, key=key)
        self.addCleanup(tab.evaluate, "localStorage.clear()")
        tab.expect_soon("document.querySelector('[aria-label=\"Turn the sound on\"]')")
        self.assertTrue(tab.evaluate("Boolean(document.querySelector('dialog[open]'))"))

    def test_a_click_counts_while_the_right_button_is_held(self):
        use_buttons(watch_snail(), ["right", "left", "left", "right"])
        tab.expect_soon("document.querySelector('.stones .taken')")

    def test_a_click_counts_however_it_overlaps_another_button(self):
        for other in ["right", "middle"]:
            for order in sorted(set(itertools.permutations(["left", "left", other, other]))):
                with self.subTest(order=order):
                    use_buttons(watch_snail(), order)
                    tab.expect_soon("document.querySelector('.stones .taken')")


if __name__ == "__main__":
    unittest.main()
