#!/usr/bin/env python3
"""Tries the built site in Chromium, on events that a page test has no step for."""
import functools
import http.server
import itertools
import json
import os
import shutil
import signal
import subprocess
import tempfile
import threading
import unittest

CHROMIUM = os.environ.get("CHROME") or os.environ.get("CHROME_PATH") or shutil.which("chromium")
KEYS = {"B": "ArrowUp", "R": "ArrowRight", "F": "ArrowDown", "L": "ArrowLeft"}


class Site(http.server.SimpleHTTPRequestHandler):
    def translate_path(self, path):
        # The site has to work in any folder, so it's served in one as well as at the top.
        return super().translate_path(path.removeprefix("/circus"))

    def log_message(self, *_):
        pass


SERVER = http.server.ThreadingHTTPServer(
    ("127.0.0.1", 0), functools.partial(Site, directory=os.environ["SITE"]))


class Tab:
    """A browser with one tab, which is driven by the DevTools protocol."""

    def __init__(self, profile):
        # Chromium reads commands from file 3 and replies on file 4. It exits when they close.
        self.browser = subprocess.Popen(
            ["sh", "-c", 'exec "$@" 3<&0 4>&1 </dev/null >/dev/null 2>&1', "sh", CHROMIUM,
             "--headless", "--no-sandbox", "--disable-background-networking",
             "--remote-debugging-pipe", f"--user-data-dir={profile}"],
            stdin=subprocess.PIPE, stdout=subprocess.PIPE)
        self.session = {}
        target = self.send("Target.createTarget", url="about:blank")
        self.session = self.send("Target.attachToTarget", flatten=True, **target)
        self.send("Page.enable")

    def close(self):
        self.browser.communicate()

    def send(self, method, **params):
        command = {"id": 1, "method": method, "params": params, **self.session}
        self.browser.stdin.write(json.dumps(command).encode() + b"\0")
        self.browser.stdin.flush()
        self.events = []
        while "id" not in (reply := self.receive()):
            self.events.append(reply)
        assert "result" in reply, reply
        return reply["result"]

    def receive(self):
        message = bytearray()
        while (byte := self.browser.stdout.read(1)) != b"\0":
            assert byte, "Chromium has exited"
            message += byte
        return json.loads(message)

    def wait_for_event(self, *names):
        """Returns the first such event since the last command was sent."""
        while not (found := [event for event in self.events if event["method"] in names]):
            self.events.append(self.receive())
        return found[0]["params"]

    def evaluate(self, code):
        reply = self.send("Runtime.evaluate", expression=code, returnByValue=True, awaitPromise=True)
        assert "exceptionDetails" not in reply, reply
        return reply["result"].get("value")

    def wait_for_paint(self):
        for _ in range(4):
            self.evaluate("new Promise(requestAnimationFrame)")

    def visit(self, address, width=1280, height=800, density=1, mobile=False):
        self.send("Emulation.setDeviceMetricsOverride",
                  width=width, height=height, deviceScaleFactor=density, mobile=mobile)
        # With less motion, every frame of a pose is the same.
        self.send("Emulation.setEmulatedMedia",
                  features=[{"name": "prefers-reduced-motion", "value": "reduce"}])
        self.send("Page.navigate", url=f"http://127.0.0.1:{SERVER.server_port}{address}")
        self.wait_for_page()

    def wait_for_page(self):
        while not self.evaluate("document.querySelector('.steps') !== null"):
            pass
        self.wait_for_paint()

    def click(self, label):
        x, y = self.evaluate(f"""[...document.querySelectorAll('a, button')]
            .filter(it => (it.ariaLabel ?? it.textContent) === {json.dumps(label)})
            .map(it => it.getBoundingClientRect()).map(box => [box.x + 9, box.y + 9])[0]""")
        for step in ["mousePressed", "mouseReleased"]:
            self.send("Input.dispatchMouseEvent", type=step, x=x, y=y, button="left", clickCount=1)
        self.wait_for_paint()

    def click_unseen(self, selector):
        """Clicks a control that may be out of the window, without scrolling to it."""
        self.evaluate(f"document.querySelector('{selector}').click()")
        self.wait_for_paint()

    def press(self, *keys):
        for key in keys:
            for step in ["keyDown", "keyUp"]:
                self.send("Input.dispatchKeyEvent", type=step, key=key)
        self.wait_for_paint()

    def sway(self, letters):
        self.press(*(KEYS[letter] for letter in letters))

    def pick(self, number):
        self.click(self.evaluate(f"document.querySelectorAll('.step')[{number - 1}].ariaLabel"))

    def break_clipboard(self):
        self.evaluate("""
            navigator.clipboard.writeText = () => Promise.reject(new DOMException('', 'NotAllowedError'));
            document.execCommand = () => false""")

    def touch(self, step, fingers):
        """Starts, moves or ends these fingers, each of which is a number with its x and y."""
        self.send("Input.dispatchTouchEvent", type=f"touch{step}", touchPoints=[
            {"id": finger, "x": x, "y": y} for finger, (x, y) in fingers.items()])

    def go(self, steps):
        """Goes Forward, or Back if steps is negative. Unlike a page test's browser, this one keeps
        a page that was left by the address bar, and wakes it as it was."""
        history = self.send("Page.getNavigationHistory")
        entry = history["entries"][history["currentIndex"] + steps]
        self.send("Page.navigateToHistoryEntry", entryId=entry["id"])
        arrival = self.wait_for_event("Page.frameNavigated", "Page.navigatedWithinDocument")
        assert arrival.get("type") != "Navigation", "the page was loaded afresh"
        self.wait_for_paint()

    def reload(self):
        self.send("Page.reload")
        self.wait_for_event("Page.frameNavigated")
        self.wait_for_page()

    def texts(self, selector):
        return self.evaluate(f"[...document.querySelectorAll('{selector}')].map(it => it.textContent)")

    def plan(self):
        """The row's sways, with a bar after those that are made, as in "BL|F"."""
        arrows = "".join([*self.texts(".made"), "|", *self.texts(".ahead")])
        return arrows.translate(str.maketrans("↑→↓←", "BRFL"))


class BuiltSite(unittest.TestCase):
    def setUp(self):
        profile = tempfile.TemporaryDirectory(ignore_cleanup_errors=True)
        self.addCleanup(profile.cleanup)
        self.tab = Tab(profile.name)
        self.addCleanup(self.tab.close)

    def test_each_canvas_is_painted_as_before_when_the_browser_restores_it(self):
        self.tab.visit("/?act=10", 375, 667, density=3)
        for number in range(self.tab.evaluate("document.querySelectorAll('canvas').length")):
            canvas = f"document.querySelectorAll('canvas')[{number}]"
            with self.subTest(self.tab.evaluate(f"{canvas}.id")):
                before = self.tab.evaluate(f"{canvas}.toDataURL()")
                # This is what a page is left with after the graphics process restarts.
                self.tab.evaluate(f"""{canvas}.getContext('2d').reset();
                    {canvas}.dispatchEvent(new Event('contextrestored'))""")
                self.tab.wait_for_paint()
                after = self.tab.evaluate(f"{canvas}.toDataURL()")
                self.assertTrue(after == before, "the picture has changed")

    def test_only_a_drag_with_the_main_mouse_button_sways(self):
        self.tab.visit("/?act=2")
        for button, plan in [("right", "|"), ("middle", "|"), ("left", "R|")]:
            for step, x in [("mousePressed", 300), ("mouseMoved", 400), ("mouseReleased", 400)]:
                self.tab.send("Input.dispatchMouseEvent", type=step, x=x, y=300, button=button)
            self.tab.wait_for_paint()
            self.assertEqual(self.tab.plan(), plan)

    def test_a_link_that_cannot_be_copied_is_shown_but_only_beside_its_own_show(self):
        self.tab.visit("/circus/?act=1")
        self.tab.evaluate("""localStorage['plan/act-2'] = '{"sways":"RL","marker":2}'""")
        self.tab.break_clipboard()
        self.tab.click("Sway left")
        self.tab.click("Copy link")
        self.assertEqual(self.tab.evaluate("getSelection().toString()"),
                         f"http://127.0.0.1:{SERVER.server_port}/circus/?act=1&show=L")
        self.assertNotIn("Link copied", self.tab.evaluate("document.body.innerText"))
        self.tab.click("On to Act 2")
        self.assertIn("A rainbow in 2 sways", self.tab.evaluate("document.body.innerText"))
        self.assertIsNone(self.tab.evaluate("document.querySelector('input')"))

    def test_a_link_that_cannot_be_copied_goes_when_a_removal_makes_another_show(self):
        self.tab.visit("/?act=1")
        self.tab.break_clipboard()
        self.tab.sway("BLR")
        for label in ["Copy link", "Remove"]:
            self.tab.click(label)
        self.assertIn("show=BLR", self.tab.evaluate("document.querySelector('input').value"))
        self.tab.pick(1)
        self.assertIn("A rainbow in 1 sway", self.tab.evaluate("document.body.innerText"))
        self.assertIsNone(self.tab.evaluate("document.querySelector('input')"))

    def test_a_link_that_cannot_be_copied_goes_when_back_opens_another_show_of_its_length(self):
        self.tab.visit("/?act=3")
        self.tab.break_clipboard()
        self.tab.sway("BFR")
        self.tab.click("Copy link")
        self.assertIn("show=BFR", self.tab.evaluate("document.querySelector('input').value"))
        self.tab.visit("/?act=1")
        self.tab.evaluate("""localStorage['plan/act-3'] = '{"sways":"BRR","marker":3}'""")
        self.tab.go(-1)
        self.assertEqual(self.tab.plan(), "BRR|")
        self.assertIsNone(self.tab.evaluate("document.querySelector('input')"))

    def test_a_double_click_that_removes_a_sway_does_not_restart(self):
        # The ninth sway has a line to itself, so Restart moves up into its place when it goes.
        # Stet then drops the rest of the double click.
        self.tab.visit("/?act=1")
        self.tab.sway("B" * 9)
        self.tab.click("Remove")
        box = self.tab.evaluate(
            "document.querySelector('.steps li:last-child').getBoundingClientRect().toJSON()")
        x, y = box["x"] + 4, box["y"] + 24
        for count in [1, 2]:
            for step in ["mousePressed", "mouseReleased"]:
                self.tab.send("Input.dispatchMouseEvent",
                              type=step, x=x, y=y, button="left", clickCount=count)
            self.tab.wait_for_paint()
        self.assertEqual(self.tab.evaluate(f"document.elementFromPoint({x}, {y}).textContent"), "Restart")
        self.assertEqual(self.tab.plan(), "BBBBBBBB|")

    def test_a_show_that_begins_before_any_click_saves_up_no_notes(self):
        self.tab.visit("/?act=1&show=L")
        self.tab.evaluate("""var notes = 0, start = OscillatorNode.prototype.start;
            OscillatorNode.prototype.start = function (at) { notes += 1; start.call(this, at) }""")
        while not self.tab.evaluate("document.querySelector('.performing') !== null"):
            self.tab.wait_for_paint()
        # The browser would hold these, and play them all at once after the first click.
        self.assertEqual(self.tab.evaluate("notes"), 0)
        self.tab.click("Try it yourself")
        self.tab.click("Sway left")
        self.assertGreater(self.tab.evaluate("notes"), 0)

    def test_a_routine_has_no_limit_on_its_length(self):
        # In act 1, four sways back bring the hoops round to where they began.
        letters = "B" * 8000 + "L"
        self.tab.visit(f"/?act=1&show={letters}")
        self.assertIn("a show of 8,001 sways", self.tab.evaluate("document.body.innerText"))
        plan = json.dumps({"sways": letters, "marker": 8000})
        self.tab.evaluate(f"localStorage['plan/act-1'] = '{plan}'")
        self.tab.click("Try it yourself")
        self.tab.click("Redo")
        self.assertEqual(self.tab.evaluate("localStorage['best/act-1']"), letters)
        self.tab.click_unseen("footer [aria-pressed]")
        self.tab.pick(1)
        self.assertEqual(json.loads(self.tab.evaluate("localStorage['plan/act-1']")),
                         {"sways": letters[1:], "marker": 8000})

    def test_back_opens_the_plan_that_was_last_kept(self):
        self.tab.visit("/?act=10")
        self.tab.sway("B")
        self.tab.visit("/?act=10&show=BLFRB")
        self.tab.click("Try it yourself")
        self.tab.sway("LFR")
        self.tab.go(-1)
        self.tab.go(-1)
        self.assertEqual(self.tab.texts(".tangles"), ["12", "9", "8", "5"])
        self.assertEqual(self.tab.texts(".score dd")[0], "4")
        self.tab.click("Undo")
        self.tab.reload()
        self.assertEqual((self.tab.plan(), self.tab.texts(".score dd")[0]), ("BLF|R", "3"))

    def test_back_does_not_bring_back_the_wait_for_a_sway_to_remove(self):
        self.tab.visit("/?act=10")
        self.tab.sway("BLF")
        self.tab.press("d")
        self.assertEqual(self.tab.texts("#remark"), ["Pick a sway to remove."])
        self.tab.visit("/?act=3")
        self.tab.go(-1)
        self.assertNotEqual(self.tab.texts("#remark"), ["Pick a sway to remove."])
        self.tab.pick(2)
        self.assertEqual((self.tab.plan(), self.tab.texts(".score dd")[0]), ("BL|F", "2"))

    def test_every_move_through_the_history_opens_its_puzzle_afresh(self):
        # These six places differ by their puzzle, by their page, by both or by neither.
        self.tab.visit("/?act=10&from=a-friend")
        for act in [10, 3]:
            self.tab.click("Acts")
            self.tab.click_unseen(f".ticket:nth-child({act})")
        for address in ["/?act=3#top", "/?act=10", "/?act=3"]:
            self.tab.visit(address)
        acts = [10, 10, 3, 3, 10, 3]
        route = [5] + [place for a, b in itertools.combinations(range(6), 2) for place in [a, b, a]]
        moves = [(here, there) for here, there in itertools.pairwise(route) if here != there]
        plans = map("".join, itertools.product("BRFL", repeat=3))
        for (here, there), sways in zip(moves, plans):
            self.tab.press("ArrowUp", "d")
            self.assertEqual(self.tab.texts("#remark"), ["Pick a sway to remove."])
            plan = json.dumps({"sways": sways, "marker": 0})
            self.tab.evaluate(f"localStorage['plan/act-{acts[there]}'] = '{plan}'")
            self.tab.go(there - here)
            with self.subTest(here=here, there=there):
                self.assertEqual(self.tab.plan(), f"|{sways}")
                self.assertNotEqual(self.tab.texts("#remark"), ["Pick a sway to remove."])

    def test_every_move_through_the_history_and_every_reload_brings_the_stage_into_view(self):
        is_in_view = """(box => box.top >= 0 && box.bottom <= innerHeight)(
            document.querySelector('#ring').getBoundingClientRect())"""

        def scroll_stage_away():
            self.tab.evaluate("scrollTo(0, 1000)")
            self.tab.wait_for_paint()
            self.assertFalse(self.tab.evaluate(is_in_view))

        # The player's own show, their best, their show again, an act, that act again, and a link's
        # show in another page.
        self.tab.visit("/?act=10", 320, 400)
        self.tab.sway("BLFRB")
        for link in ["footer a", ".seat a", "a.cue"]:
            scroll_stage_away()
            self.tab.click_unseen(link)
        for address in ["/?act=11#again", "/?act=3&show=BFR"]:
            scroll_stage_away()
            self.tab.visit(address, 320, 400)
        for number, steps in enumerate([-1] * 5 + [5, -5] + [1] * 5 + [0, -1, 0, -2, 0, -1, 0]):
            scroll_stage_away()
            if steps == 0:
                self.tab.reload()
            else:
                self.tab.go(steps)
            with self.subTest(move=number):
                self.assertTrue(self.tab.evaluate(is_in_view))

    def test_a_pinch_on_the_chart_enlarges_the_page_and_makes_no_sway(self):
        self.tab.visit("/?act=10", 375, 667, mobile=True)
        self.tab.sway("BLFR")
        self.tab.pick(2)
        self.tab.touch("Start", {1: (300, 180), 2: (300, 220)})
        for spread in range(10, 101, 10):
            self.tab.touch("Move", {1: (300, 180 - spread), 2: (300, 220 + spread)})
        self.tab.touch("End", {})
        self.tab.wait_for_paint()
        self.assertEqual(self.tab.plan(), "BL|FR")
        self.assertGreater(self.tab.evaluate("visualViewport.scale"), 2)


if __name__ == "__main__":
    signal.alarm(240)
    threading.Thread(target=SERVER.serve_forever, daemon=True).start()
    unittest.main()
