#!/usr/bin/env python3
"""Asks for the browser's menu, and mixes the mouse's buttons, on the built page in Chromium.

This is a script because a page test can't hold two buttons down, or see whether a menu opens.
"""
import http.server, json, os, random, shutil, subprocess, tempfile, threading, time
from functools import partial

WIDTH, HEIGHT = 640, 360

# The hardest pull is a drag of 26 cells, and this window is 86 cells high.
FULL_PULL = 26 * HEIGHT / 86


class QuietFiles(http.server.SimpleHTTPRequestHandler):
    def log_message(self, *_):
        pass


class Tab:
    """Drives Chromium by its DevTools protocol, which it reads from fd 3 and answers on fd 4."""

    def __init__(self, profile):
        chromium = os.environ.get("CHROME_PATH") or shutil.which("chromium") or "google-chrome"
        flags = ["--headless", "--remote-debugging-pipe", f"--user-data-dir={profile}"]
        flags += ["--enable-unsafe-webgpu", "--use-webgpu-adapter=swiftshader"]
        flags += ["--enable-features=Vulkan", "--use-vulkan=swiftshader", "--use-angle=swiftshader"]
        if os.environ.get("STET_NO_BROWSER_SANDBOX") == "1":
            flags.append("--no-sandbox")
        self.process = subprocess.Popen(
            ["sh", "-c", 'exec "$@" 3<&0 4>&1 >/dev/null 2>&1', "sh", chromium, *flags],
            stdin=subprocess.PIPE,
            stdout=subprocess.PIPE,
        )
        self.session = {}
        target = self.call("Target.createTarget", url="about:blank")
        self.session = self.call("Target.attachToTarget", flatten=True, **target)

    def call(self, method, **params):
        message = {"id": 1, "method": method, "params": params, **self.session}
        self.process.stdin.write(json.dumps(message).encode() + b"\0")
        self.process.stdin.flush()
        while True:
            text = b""
            while (byte := self.process.stdout.read(1)) != b"\0":
                assert byte, "Chromium has gone"
                text += byte
            reply = json.loads(text)
            assert "error" not in reply, reply
            if "id" in reply:
                return reply["result"]

    def evaluate(self, script):
        options = {"awaitPromise": True, "returnByValue": True}
        return self.call("Runtime.evaluate", expression=script, **options)["result"].get("value")

    def mouse(self, kind, x, y, button, buttons):
        self.call("Input.dispatchMouseEvent", type=kind, x=x, y=y, button=button, buttons=buttons)

    def key(self, key, code, *kinds):
        for kind in kinds:
            self.call("Input.dispatchKeyEvent", type=kind, key=key, windowsVirtualKeyCode=code)

    def touch(self, kind, *points):
        self.call("Input.dispatchTouchEvent", type=kind, touchPoints=points)

    def right_click(self, x, y, held=0):
        self.mouse("mousePressed", x, y, "right", held | 2)
        self.mouse("mouseReleased", x, y, "right", held)

    def wait_until(self, script):
        deadline = time.monotonic() + 60
        while not self.evaluate(script):
            assert time.monotonic() < deadline, f"never true: {script}"
            time.sleep(0.1)

    def opens_menu(self):
        self.wait_until("menus.length == 1")
        return self.evaluate("menus.pop()")


PULL = "document.querySelector('.gauge .number')?.textContent"


def open_page(tab, port):
    size = {"width": WIDTH, "height": HEIGHT, "deviceScaleFactor": 0.25, "mobile": False}
    tab.call("Emulation.setDeviceMetricsOverride", **size)
    tab.call("Emulation.setFocusEmulationEnabled", enabled=True)
    tab.call("Page.navigate", url=f"http://127.0.0.1:{port}/")
    tab.wait_until(f"!window.menus && {PULL} > 0")

    # This listener comes last. It notes whether the menu would open, and then keeps it shut.
    tab.evaluate("""menus = []; addEventListener("contextmenu", event => {
        menus.push(!event.defaultPrevented); event.preventDefault() })""")


def check_drag(tab):
    x, y = 400, 250 - 0.2 * FULL_PULL
    tab.mouse("mousePressed", 400, 250, "left", 1)
    tab.mouse("mouseMoved", x, y, "left", 1)
    tab.wait_until(f"{PULL} == 20")
    tab.right_click(x, y, held=1)
    assert not tab.opens_menu(), "the menu opened during a drag"

    # A pull that had been let go would be gone in a third of a second of the page's time.
    for _ in range(2):
        clock = "document.querySelectorAll('.tally span')[1].textContent"
        tab.wait_until(f"{clock} != '{tab.evaluate(clock)}'")
    assert tab.evaluate(PULL) == "20", "the drag didn't go on"
    tab.mouse("mouseReleased", x, y, "left", 0)
    tab.wait_until(f"{PULL} == 0")


def check_every_hold(tab):
    """However it's asked for, the menu stays shut just while something holds the leg."""
    holds = {
        "the mouse": (
            lambda: tab.mouse("mousePressed", 400, 250, "left", 1),
            lambda: tab.mouse("mouseReleased", 400, 250, "left", 0),
        ),
        "a finger": (
            lambda: tab.touch("touchStart", {"x": 400, "y": 250}),
            lambda: tab.touch("touchEnd"),
        ),
    }
    for code, arrow in enumerate(["ArrowLeft", "ArrowUp", "ArrowRight", "ArrowDown"], 37):
        holds[arrow] = [partial(tab.key, arrow, code, kind) for kind in ["rawKeyDown", "keyUp"]]

    box = "document.querySelector('button').getBoundingClientRect()"
    button = tab.evaluate(f"{box}.x") + 10, tab.evaluate(f"{box}.y") + 10
    asks = {
        "a right click": lambda held: tab.right_click(400, 250, held),
        "a right click on a button": lambda held: tab.right_click(*button, held),
        "the menu key": lambda _: tab.key("ContextMenu", 93, "rawKeyDown", "keyUp"),
    }

    wrong = []
    for hold, (press, release) in holds.items():
        for name, ask in asks.items():
            tab.evaluate("document.activeElement.blur()")  # Players seldom have a button focused.
            press()
            ask(1 if hold == "the mouse" else 0)
            if tab.opens_menu():
                wrong.append(f"{name} opens the menu while {hold} holds the leg")
            release()
            ask(0)
            if not tab.opens_menu():
                wrong.append(f"{name} opens no menu after {hold} has let go")
    assert not wrong, "\n".join(wrong)


# The page's frames then come only from `play`, so a slow machine can't make a hard pull last longer.
FRAMES_BY_HAND = """{
    const waiting = [], pause = () => new Promise(done => setTimeout(done));
    let now = performance.now();
    requestAnimationFrame = callback => waiting.push(callback);
    play = async seconds => {
        for (let frame = 0; frame < seconds * 15; frame++) {
            while (!waiting.length) await pause();
            now += 1000 / 15;
            for (const callback of waiting.splice(0)) callback(now);
            await pause();
        }
    };
}"""


class Player:
    """Plays the first flat afresh with a mouse, and time passes only as it waits."""

    BITS = {"left": 1, "right": 2, "middle": 4}

    def __init__(self, tab):
        self.tab, self.held, self.at = tab, 0, (0, 0)
        tab.evaluate(FRAMES_BY_HAND)
        self.wait(0.1)
        tab.evaluate("document.querySelectorAll('button')[2].click()")  # This is Cockles.

    def wait(self, seconds):
        self.tab.evaluate(f"play({seconds})")

    def text(self, selector):
        return self.tab.evaluate(f"document.querySelector('{selector}').textContent")

    def pull(self):
        return int(self.text(".gauge .number"))

    def is_down(self, button):
        return self.held & self.BITS[button] != 0

    def move(self, x, y):
        self.at = x, y
        self.tab.mouse("mouseMoved", x, y, next(filter(self.is_down, self.BITS), "none"), self.held)

    def flip(self, *buttons):
        """Presses each button in turn, or releases it if it's down."""
        for button in buttons:
            self.held ^= self.BITS[button]
            kind = "mousePressed" if self.is_down(button) else "mouseReleased"
            self.tab.mouse(kind, *self.at, button, self.held)

    def drag_up(self, pull, y=250):
        self.move(320, y)
        self.flip("left")
        self.move(320, y - pull / 100 * FULL_PULL)


def check_hard_pull(other, tab):
    player = Player(tab)
    player.drag_up(90)
    player.wait(1 / 3)
    assert player.pull() == 90
    player.flip(other, "left")
    player.wait(3)
    shown = player.pull(), player.text(".tally span:last-child")
    assert shown == (0, "Slips: 0 of 3"), f"with the {other} button down, it shows {shown}"

    player.flip(other)
    player.drag_up(30)
    player.wait(1)
    assert player.pull() == 30, "the next drag didn't take the leg"
    player.flip("left")


def check_step(tab):
    player = Player(tab)
    player.drag_up(20)
    for other in ["right", "middle"]:
        player.flip(other, other)
        player.wait(1)
        assert player.pull() == 20, f"a {other} click let go"

    player.move(320, 250 - 0.65 * FULL_PULL)
    player.wait(10)
    assert player.text("h2") == "Free!"
    player.flip("right", "left")
    player.wait(4)
    assert player.text("h2") == "Stuck in clay", "the boot didn't step"
    player.flip("right")


def check_late_press(tab):
    """A press while another button is down never takes the leg, even once that one is up."""
    player = Player(tab)
    player.move(320, 250)
    player.flip("middle")
    player.drag_up(30)
    player.wait(1)
    assert player.pull() == 0, "the press took the leg"
    player.flip("middle")
    player.move(320, 250 - 0.35 * FULL_PULL)
    player.wait(1)
    assert player.pull() == 0, "releasing the middle button took the leg"

    player.flip("left")
    player.drag_up(30)
    player.wait(1)
    assert player.pull() == 30, "the next drag didn't take the leg"
    player.flip("left")


def check_any_buttons(tab):
    """A drag lasts just as long as the left button is down, whatever the others do."""
    player, rng, wrong = Player(tab), random.Random(1), []
    box = tab.evaluate("document.querySelector('button').getBoundingClientRect().toJSON()")
    places = {"on the picture": 320, "over a button": box["x"] + 10, "outside the window": -20}
    y = box["y"] + 10
    for _ in range(30):
        # A pull of 10 is too gentle to free the boot.
        player.drag_up(10, y + 0.1 * FULL_PULL)
        story = ["left down"]
        while player.held:
            place = rng.choice(list(places))
            button = rng.choice([b for b in player.BITS if b != "left" or player.is_down(b)])
            player.move(places[place], y)
            player.flip(button)
            story.append(f"{button} {'down' if player.is_down(button) else 'up'} {place}")
            player.wait(1 / 3)
            if player.pull() != (10 if player.is_down("left") else 0):
                wrong.append(f"the pull is {player.pull()} after {', '.join(story)}")
    assert not wrong, f"{len(wrong)} were wrong, such as: {min(wrong, key=len)}"


CHECKS = [check_every_hold, check_drag, check_any_buttons, check_step, check_late_press]
CHECKS += [partial(check_hard_pull, other) for other in ["right", "middle"]]

with tempfile.TemporaryDirectory(ignore_cleanup_errors=True) as profile:
    files = partial(QuietFiles, directory=os.environ["SITE"])
    server = http.server.ThreadingHTTPServer(("127.0.0.1", 0), files)
    threading.Thread(target=server.serve_forever, daemon=True).start()
    tab = Tab(profile)
    try:
        for check in CHECKS:
            open_page(tab, server.server_port)
            check(tab)
    finally:
        tab.process.terminate()
        tab.process.wait()
