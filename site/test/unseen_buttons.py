#!/usr/bin/env python3
"""Checks that a button can't be pressed while an animation is still hiding it.

Page tests finish every animation at once, so this drives Chromium itself. It stops the animations
at the moments that it asks about, so the machine's speed doesn't matter.
"""
import functools
import http.server
import json
import os
import shutil
import signal
import subprocess
import sys
import tempfile
import threading
import time

ONWARD = ["face_conductor", "drive_on"]
PICNIC = [{"confide": [2, 6]}, {"confide": [3, 6]}, *ONWARD, "face_conductor"]
SCREENS = {
    "the bus": [],
    "a quiet stop": ["face_conductor"],
    "a noisy stop": [*ONWARD, "face_conductor"],
    "a picnic": PICNIC,
}

# Tries every button at every moment of the first eight seconds, and lists what's wrong.
FIND_FAULTS = """(() => {
    const faults = new Set(), animations = document.getAnimations(), end = 8000
    const isSeen = it => !it || (getComputedStyle(it).opacity > 0 && isSeen(it.parentElement))
    for (const button of document.querySelectorAll('button')) {
        for (let time = 100; time <= end; time += 100) {
            for (const it of animations) { it.pause(); it.currentTime = time }
            button.scrollIntoView({block: 'center', behavior: 'instant'})
            const box = button.getBoundingClientRect()
            const hit = document.elementFromPoint(box.x + box.width / 2, box.y + box.height / 2)
            const fault = words => faults.add(`${button.textContent} ${words}`)
            if (button.contains(hit) && !isSeen(button)) fault('can be clicked unseen')
            if (time == end && !button.contains(hit)) fault('can never be clicked')
            button.focus()
            if (document.activeElement != button) fault('is out of reach of Tab')
            else if (!isSeen(button)) fault('has the focus unseen')
            button.blur()
        }
    }
    return [...faults]
})()"""


class Tab:
    """One tab of a headless Chromium, spoken to over the DevTools pipe."""

    def __init__(self, chromium, profile, address):
        self.address = address
        command = 'exec "$0" "$@" 3<&0 4>&1 >/dev/null 2>&1'
        flags = ["--headless", "--remote-debugging-pipe", "--window-size=1280,900"]
        if os.geteuid() == 0:  # Chromium has no sandbox for root, and won't start unless told so.
            flags.append("--no-sandbox")
        self.process = subprocess.Popen(
            ["sh", "-c", command, chromium, *flags, f"--user-data-dir={profile}"],
            stdin=subprocess.PIPE,
            stdout=subprocess.PIPE,
            bufsize=0,
        )
        self.unread, self.sent, self.session = b"", 0, {}
        target = self.send("Target.createTarget", url="about:blank")
        self.session = self.send("Target.attachToTarget", flatten=True, **target)
        self.send("Emulation.setFocusEmulationEnabled", enabled=True)

    def send(self, method, **params):
        self.sent += 1
        request = {"id": self.sent, "method": method, "params": params, **self.session}
        self.process.stdin.write(json.dumps(request).encode() + b"\0")
        while True:
            while b"\0" not in self.unread:
                self.unread += self.process.stdout.read(65536) or sys.exit("Chromium has gone")
            text, self.unread = self.unread.split(b"\0", 1)
            reply = json.loads(text)
            if reply.get("id") == self.sent:
                return reply["result"]

    def run(self, script):
        reply = self.send("Runtime.evaluate", expression=script, returnByValue=True)
        assert "exceptionDetails" not in reply, reply
        return reply["result"].get("value")

    def show(self, moves):
        """Opens the first night as it stands after these moves."""
        saved = json.dumps(json.dumps({"moves": moves}))
        source = f"localStorage.setItem('night-bus', {saved}); window.visit = {self.sent}"
        is_drawn = f"window.visit == {self.sent} && !!document.querySelector('main button')"
        self.send("Page.enable")
        script = self.send("Page.addScriptToEvaluateOnNewDocument", source=source)
        self.send("Page.navigate", url=self.address)
        while not self.run(is_drawn):
            time.sleep(0.05)
        self.send("Page.removeScriptToEvaluateOnNewDocument", **script)

    def close(self):
        self.session = {}
        self.send("Browser.close")
        self.process.wait()


def a_click_on_blank_paper_keeps_the_ride(tab):
    tab.show(PICNIC)
    x, y = tab.run("""(() => {
        const animations = document.getAnimations()
        const button = document.querySelector('.onward button:last-child')
        for (const it of animations) { it.pause(); it.currentTime = 8000 }
        button.scrollIntoView()
        const box = button.getBoundingClientRect()
        for (const it of animations) it.currentTime = 900
        return [box.x + box.width / 2, box.y + box.height / 2]
    })()""")
    assert tab.run("getComputedStyle(document.querySelector('.afterward')).opacity") == "0"
    for kind in ["mousePressed", "mouseReleased"]:
        tab.send("Input.dispatchMouseEvent", type=kind, x=x, y=y, button="left", clickCount=1)
    moves = json.loads(tab.run("localStorage.getItem('night-bus')"))["moves"]
    assert moves == PICNIC, f"a click on blank paper left the moves {moves}"


def every_button_is_seen_before_it_can_be_pressed(tab):
    faults = []
    for screen, moves in SCREENS.items():
        tab.show(moves)
        faults += [f"{screen}: {fault}" for fault in tab.run(FIND_FAULTS)]
    assert not faults, "\n".join(faults)


def main():
    chromium = os.environ.get("CHROME_PATH") or shutil.which("chromium")
    if not chromium:
        with open(os.environ["SKIP_FILE"], "w") as file:
            file.write("Chromium wasn't found")
        return

    signal.alarm(120)
    handler = functools.partial(http.server.SimpleHTTPRequestHandler, directory=os.environ["SITE"])
    handler.func.log_message = lambda *_: None
    server = http.server.ThreadingHTTPServer(("127.0.0.1", 0), handler)
    threading.Thread(target=server.serve_forever, daemon=True).start()
    with tempfile.TemporaryDirectory(ignore_cleanup_errors=True) as profile:
        tab = Tab(chromium, profile, f"http://127.0.0.1:{server.server_port}/")
        try:
            every_button_is_seen_before_it_can_be_pressed(tab)
            a_click_on_blank_paper_keeps_the_ride(tab)
        finally:
            tab.close()


main()
