#!/usr/bin/env python3
"""Opens the built site in Chromium, from a subfolder.

The page tests have no workers, so only this sees a verdict, a replay, a fix, an offer or a route
come back from a real one. They don't show CSS transitions either. It also gives the deep search, and
"Finish it for me", a gate of the largest size.
"""
import base64
import fcntl
import http.server
import json
import os
import shutil
import signal
import subprocess
import sys
import tempfile
import threading
import time

FOLDER = "/gate/"

# Sound, but with too many positions for the quick search. It's `rattle` in drawn.tests.
RATTLE = (
    "x0000x00x-xcc0bbbox-0c00wwbo0-xcwww0box-0cccc00o0-"
    "xc0c000o0-00pppo0ox-xpp00ooo0-00p0000o0-xx00x00xx-bwcpo"
)

# Sound, with 57,547 positions. Of 5,000 of those, this one took the most work to find a route from.
ROOMY = (
    "x0000x00x-x000bbbo0-0000wwbo0-xcwwwbbo0-0ccccb0ox-"
    "xcc00b0ox-xppppooox-00p0000o0-00p00ooo0-xx00x00xx-bwcpo"
)
SCATTERED = '[{"x":-4,"y":-3},{"x":-3,"y":1},{"x":2,"y":-1},{"x":2,"y":-1},{"x":0,"y":-4}]'

# It comes apart in order, but a piece is still hooked when it comes clear. It has 6,949 positions.
HOOKED = (
    "x0000x00x-x0cc00oox-0cbc000ox-xccc000ox-0c00wwwox-"
    "xc0000wo0-0cccc00ox-x0cpp0oo0-00ppoooox-xxx0xx0xx-bwcpo"
)

# Leaky Latch with its one fix.
FIXED_LATCH = "xx000xxx-xwwoo00x-xwwooocx-xw0bcccx-xw0bbbcx-xppbbccx-xpppcccx-xxx0xxxx-owbpc"

WICKET = "xxxxxx-x0ww0x-0wwc00-0bcccx-xbbb0x-xxxxxx-wbc"
CHERRY_IN = '[null,null,{"x":-4,"y":0}]'

# Eight loose cells in a closed frame of 8 by 8.
LOOSEST = "-".join(["x" * 10, "xabcelopwx"] + ["x00000000x"] * 7 + ["x" * 10, "abcelopw"])

# Eight blocks in that frame. Nearly every change to one cell leaves it too loose to search.
BLOCKS = "-".join(
    ["x" * 10] + ["xaabbcceex"] * 2 + ["x00000000x"] * 2 + ["xllooppwwx"] * 2
    + ["x00000000x"] * 2 + ["x" * 10, "abcelopw"]
)

# It's `rough` in drawn.tests.
ROUGH = "xxx000x-xccbb0x-xccbb0x-xwwww0x-xllww0x-xllw00x-xxxxxxx-lwcb"


class Site(http.server.SimpleHTTPRequestHandler):
    def __init__(self, *args):
        super().__init__(*args, directory=os.environ["SITE"])

    def do_GET(self):
        if not self.path.startswith(FOLDER):
            return self.send_error(404)
        self.path = self.path[len(FOLDER) - 1 :]
        super().do_GET()

    def log_message(self, *args):
        pass


# The page searches by itself if its worker fails, so count the messages that workers really send.
COUNT_REPLIES = """
window.workerReplies = 0;
window.Worker = class extends Worker {
  constructor(...args) { super(...args); this.addEventListener("message", () => workerReplies++) }
}
"""

LOSE_WORKER = """
window.Worker = class extends Worker { constructor(_, options) { super("missing.js", options) } }
"""

DENY_STORAGE = """
Object.defineProperty(window, "localStorage", { get() { throw new DOMException("", "SecurityError") } })
"""

# This asks where the pieces are really drawn, which may be partway through a transition.
IS_ANY_PIECE_AWAY = """[...document.querySelectorAll("#stage .plank")]
  .some(plank => !new DOMMatrix(getComputedStyle(plank).transform).isIdentity)"""


class Tab:
    """Speaks Chromium's debugging protocol, which reads file 3 and writes file 4."""

    def __init__(self, chromium, profile, address):
        (its_input, self.commands), (self.replies, its_output) = os.pipe(), os.pipe()

        def connect():
            for number, end in enumerate(
                [fcntl.fcntl(end, fcntl.F_DUPFD, 10) for end in (its_input, its_output)], start=3
            ):
                os.dup2(end, number)

        self.process = subprocess.Popen(
            [chromium, "--headless", "--no-sandbox", "--remote-debugging-pipe",
             "--disable-background-networking", f"--user-data-dir={profile}"],
            preexec_fn=connect, close_fds=False, start_new_session=True,
            stdout=subprocess.DEVNULL, stderr=subprocess.DEVNULL,
        )
        os.close(its_input)
        os.close(its_output)
        self.address = address
        self.unread, self.last_id, self.session, self.scripts = b"", 0, {}, []

    def attach(self):
        target = self.call("Target.createTarget", url="about:blank")
        self.session = self.call("Target.attachToTarget", flatten=True, **target)
        self.call("Page.enable")

    def open(self, query="", saved={}, scripts=()):
        """Loads the site afresh, with only `saved` in its storage. `scripts` run before it does."""
        for script in self.scripts:
            self.call("Page.removeScriptToEvaluateOnNewDocument", **script)

        # The icon shares the site's storage, and runs none of its code.
        self.call("Page.navigate", url=self.address + "icon.svg")
        self.wait_for("location.pathname.endsWith('.svg')", "The icon didn't load.")
        self.run(f"localStorage.clear(); Object.assign(localStorage, {json.dumps(saved)})")
        self.scripts = [
            self.call("Page.addScriptToEvaluateOnNewDocument", source=source)
            for source in [COUNT_REPLIES, *scripts]
        ]
        self.call("Page.navigate", url=self.address + query)

    def open_gate(self, gate, scripts=()):
        self.open(saved={"gate": json.dumps(gate)}, scripts=scripts)

    def close(self):
        os.killpg(self.process.pid, signal.SIGKILL)
        self.process.wait()

    def send(self, method, **params):
        self.last_id += 1
        command = {"id": self.last_id, "method": method, "params": params, **self.session}
        os.write(self.commands, json.dumps(command).encode() + b"\0")

    def call(self, method, **params):
        self.send(method, **params)
        while True:
            while b"\0" not in self.unread:
                self.unread += os.read(self.replies, 1 << 16) or sys.exit("Chromium has stopped")
            message, self.unread = self.unread.split(b"\0", 1)
            reply = json.loads(message)
            if reply.get("id") == self.last_id:
                return reply.get("result", {})

    def run(self, code):
        reply = self.call("Runtime.evaluate", expression=code, awaitPromise=True)
        return reply.get("result", {}).get("value")

    def wait_for(self, condition, complaint):
        deadline = time.monotonic() + 90
        while self.run(condition) is not True:
            if time.monotonic() > deadline:
                sys.exit(f"{complaint} The page says:\n{self.run('document.body?.innerText')}")
            time.sleep(0.1)

    def expect(self, text):
        self.wait_for(f"document.body?.innerText.includes({json.dumps(text)})", f"No {text!r}.")

    def expect_from_worker(self, text):
        self.expect(text)
        if not self.run("workerReplies"):
            sys.exit(f"The page said {text!r} without its worker.")

    def click(self, label):
        self.expect(label)
        self.run(f"workerReplies = 0; {click_code(label)}")

    def click_at(self, x, y, times):
        """The clicks are sent together, so that a slow machine can't space them out."""
        for count in range(1, times + 1):
            for kind in ["mousePressed", "mouseReleased"]:
                self.send(
                    "Input.dispatchMouseEvent", type=kind, button="left", clickCount=count, x=x, y=y
                )

    def expect_jump_home(self, label):
        """Pieces that glided to a fresh start would be seen to pass through each other."""
        self.expect(label)
        if not self.run(IS_ANY_PIECE_AWAY):
            sys.exit(f"The pieces were home before {label!r} was clicked.")
        if self.run(f"{click_code(label)}; Promise.resolve().then(() => {IS_ANY_PIECE_AWAY})"):
            sys.exit(f"{label!r} didn't put the pieces straight back.")


def click_code(label):
    return (
        "[...document.querySelectorAll('button')]"
        f".find(button => button.innerText.includes({json.dumps(label)})).click()"
    )


def query_for(gate):
    return "?heap=" + token_for(gate)


def token_for(gate):
    return base64.urlsafe_b64encode(gate.encode()).decode().rstrip("=")


def key_for(gate):
    return "try/" + token_for(gate)


TRIALS = []


def trial(function):
    """Each trial opens the site afresh, so none depends on another."""
    TRIALS.append(function)
    return function


@trial
def try_replay(tab):
    tab.open()
    tab.expect_from_worker("There's a shortcut")
    tab.click("Show me")
    tab.expect("is out, and it wasn't its turn.")
    tab.expect_jump_home("Again")


@trial
def try_sliding_by_hand(tab):
    tab.open()
    tab.click("Slide by hand")
    tab.expect("Start over")
    tab.run("document.getElementById('plank-oak').focus()")
    tab.call("Input.dispatchKeyEvent", type="keyDown", key="ArrowUp")
    tab.wait_for(IS_ANY_PIECE_AWAY, "Oak never moved.")
    tab.expect_jump_home("Start over")


@trial
def try_fix(tab):
    tab.open()
    tab.click("Find a fix")
    tab.expect_from_worker("Changing one cell will force your order")
    tab.run("document.querySelector('.fixes button').click()")
    tab.expect("The order is forced")


@trial
def try_double_click_outside_dialog(tab):
    """A click outside a dialog closes it, and a page test can't reach there."""
    tab.call(
        "Emulation.setDeviceMetricsOverride", width=1440, height=900, deviceScaleFactor=1, mobile=False
    )
    tab.open_gate(FIXED_LATCH)
    tab.expect("The order is forced")
    tab.click("New gate")
    tab.expect("Start a new gate")
    gate = tab.run("localStorage.gate")
    box = json.loads(
        tab.run("JSON.stringify(document.querySelector('#stage .backing').getBoundingClientRect())")
    )
    on_left_side = (box["x"] + 10, box["y"] + box["height"] * 0.45)
    tab.click_at(*on_left_side, times=2)
    tab.wait_for("!document.querySelector('dialog')", "A click outside didn't close the dialog.")
    time.sleep(1)
    if tab.run("localStorage.gate") != gate:
        sys.exit("A double click outside a dialog cut the gate behind it.")
    tab.click_at(*on_left_side, times=1)
    tab.wait_for(f"localStorage.gate != {json.dumps(gate)}", "A later click didn't open the frame.")
    tab.call("Emulation.clearDeviceMetricsOverride")


@trial
def try_deep_search(tab):
    tab.open_gate(LOOSEST)
    tab.expect_from_worker("its limit of 20,000 positions")
    tab.click("Search deeper")
    tab.expect_from_worker("its limit of 300,000 positions")


@trial
def try_hooked_gate(tab):
    tab.open_gate(HOOKED)
    tab.expect_from_worker("It won't slide apart")
    tab.click("Show me")
    tab.expect("Birch is out, but it's still hooked.")


@trial
def try_finishing(tab):
    tab.open_gate(ROUGH)
    tab.click("Finish it for me")
    tab.expect_from_worker("Keep mine")
    tab.click("Use it")
    tab.expect("The order is forced")


@trial
def try_finishing_largest_gate(tab):
    tab.open_gate(BLOCKS)
    tab.click("Finish it for me")
    tab.expect_from_worker("No way to finish it was found.")


@trial
def try_rebuilding_by_hints(tab):
    tab.open(query_for(RATTLE))
    tab.expect_from_worker("Show me how")
    for count, wood in enumerate(["Oak", "Plum", "Cherry", "Walnut", "Birch"], start=1):
        tab.click("Hint")
        tab.expect_from_worker(f"{wood} goes in next")
        tab.click("Put it there")
        tab.expect_from_worker(f"{count} of 5 in." if count < 5 else "The gate is whole")
        if count < 5 and tab.run("document.activeElement.innerText") != "Hint":
            sys.exit(f"Hint didn't get the focus after {wood} was put in.")


@trial
def try_hardest_route(tab):
    tab.open(query_for(ROOMY), saved={key_for(ROOMY): SCATTERED})
    tab.click("Hint")
    tab.expect("Oak belongs in the outline.")
    tab.click("Put it there")
    oak_home = SCATTERED.replace('"y":-4', '"y":0')
    tab.wait_for(
        f"localStorage['{key_for(ROOMY)}'] == '{oak_home}'", "Oak wasn't put home by itself."
    )


@trial
def try_going_between_links(tab):
    """The browser's history can go straight from one heap to another, with no reload."""
    tab.open(query_for(RATTLE), saved={key_for(WICKET): CHERRY_IN})
    tab.expect("5 pieces")
    tab.run(f"history.pushState(null, '', '{query_for(WICKET)}'); history.pushState(null, '', './')")
    tab.run("history.back()")
    tab.expect("1 of 3 in.")
    tab.run("history.back()")
    tab.expect("5 pieces")
    saved = json.loads(tab.run("JSON.stringify(localStorage)"))
    tries = {key: text for key, text in saved.items() if key.startswith("try/")}
    if tries != {key_for(WICKET): CHERRY_IN}:
        sys.exit(f"Going from one link to another changed a try: {tries}")


@trial
def try_searching_and_finishing_without_worker(tab):
    tab.open(scripts=[LOSE_WORKER])
    tab.expect("There's a shortcut")
    if tab.run("workerReplies"):
        sys.exit("The worker was meant to be missing.")
    tab.click("Finish it for me")
    tab.expect("Changes 1 cell,")


@trial
def try_fix_without_worker(tab):
    tab.open(scripts=[LOSE_WORKER])
    tab.click("Find a fix")
    tab.expect("Changing one cell will force your order")
    fixes = tab.run(
        "[...document.querySelectorAll('.fixes button > *')].map(part => part.innerText).join()"
    )
    mark = tab.run("document.querySelector('.fix-mark').getAttribute('transform')")
    if (fixes, mark) != ("A,Grow Birch here,20 slides", "translate(2.5 2.5)"):
        sys.exit(f"Without a worker, the fixes were {fixes}, marked at {mark}.")
    tab.click("Grow Birch here")
    tab.expect("The order is forced")
    tab.expect("all 370 positions")


@trial
def try_stopping_without_worker(tab):
    """The page still answers while it's looking."""
    tab.open_gate(BLOCKS, scripts=[LOSE_WORKER])
    tab.click("Finish it for me")
    tab.wait_for("document.querySelector('progress')?.value > 0", "It showed no progress.")
    tab.click("Stop")
    tab.expect("No way to finish it was found.")


@trial
def try_link_without_storage_or_worker(tab):
    tab.open(query_for(WICKET), scripts=[LOSE_WORKER, DENY_STORAGE])
    tab.expect("3 pieces")
    tab.run("document.getElementById('heap-cherry').click()")
    tab.expect("It will slide in")
    tab.call("Input.dispatchKeyEvent", type="keyDown", key="Enter")
    tab.expect("1 of 3 in.")
    tab.click("Start over")
    tab.expect("3 pieces")
    tab.click("Hint")
    tab.click("Put it there")
    tab.expect("1 of 3 in.")


def main():
    names = [os.environ.get("CHROME"), os.environ.get("CHROME_PATH"), "chromium", "google-chrome"]
    chromium = next((path for name in names if name and (path := shutil.which(name))), None)
    if chromium is None:
        with open(os.environ["SKIP_FILE"], "w") as reason:
            reason.write("Chromium isn't installed.")
        return

    signal.signal(signal.SIGALRM, lambda *_: sys.exit("Chromium has stopped answering."))
    signal.alarm(240)
    with tempfile.TemporaryDirectory(ignore_cleanup_errors=True) as profile:
        server = http.server.ThreadingHTTPServer(("127.0.0.1", 0), Site)
        threading.Thread(target=server.serve_forever, daemon=True).start()
        tab = Tab(chromium, profile, f"http://127.0.0.1:{server.server_port}{FOLDER}")
        try:
            tab.attach()
            for function in TRIALS:
                print(function.__name__, flush=True)
                function(tab)
        finally:
            tab.close()


main()
