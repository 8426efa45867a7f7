"""Drives Chromium for the scripts in this folder."""
import functools
import http.server
import json
import os
import shutil
import signal
import subprocess
import sys
import tempfile
import threading
import time

SAVE_KEY = "night-bus"

# These moves pass a stop.
ONWARD = ["face_conductor", "drive_on"]


class Tab:
    """One tab of a headless Chromium, spoken to over the DevTools pipe."""

    def __init__(self, chromium, profile, address):
        self.address = address
        command = 'exec "$0" "$@" 3<&0 4>&1 >/dev/null 2>&1'
        flags = ["--headless", "--remote-debugging-pipe", "--window-size=1280,900"]
        if os.geteuid() == 0:  # Chromium has no sandbox for root, and won't start unless told so.
            flags.append("--no-sandbox")
        self.process = subprocess.Popen(
            ["sh", "-c", command, chromium, *flags, f"--user-data-dir={profile}"],
            stdin=subprocess.PIPE,
            stdout=subprocess.PIPE,
            bufsize=0,
        )
        self.unread, self.sent, self.session = b"", 0, {}
        target = self.send("Target.createTarget", url="about:blank")
        self.session = self.send("Target.attachToTarget", flatten=True, **target)
        self.send("Emulation.setFocusEmulationEnabled", enabled=True)

    def send(self, method, **params):
        self.sent += 1
        request = {"id": self.sent, "method": method, "params": params, **self.session}
        self.process.stdin.write(json.dumps(request).encode() + b"\0")
        while True:
            while b"\0" not in self.unread:
                self.unread += self.process.stdout.read(65536) or sys.exit("Chromium has gone")
            text, self.unread = self.unread.split(b"\0", 1)
            reply = json.loads(text)
            if reply.get("id") == self.sent:
                return reply["result"]

    def run(self, script):
        reply = self.send("Runtime.evaluate", expression=script, returnByValue=True)
        assert "exceptionDetails" not in reply, reply
        return reply["result"].get("value")

    def show(self, moves, **more_to_save):
        """Opens a night as it stands after these moves. It's the first, unless a route is given."""
        saved = json.dumps(json.dumps({"moves": moves, **more_to_save}))
        source = f"localStorage.setItem('{SAVE_KEY}', {saved}); window.visit = {self.sent}"
        is_drawn = f"window.visit == {self.sent} && !!document.querySelector('main button')"
        self.send("Page.enable")
        script = self.send("Page.addScriptToEvaluateOnNewDocument", source=source)
        self.send("Page.navigate", url=self.address)
        while not self.run(is_drawn):
            time.sleep(0.05)
        self.send("Page.removeScriptToEvaluateOnNewDocument", **script)

    def click(self, x, y, count=1):
        for kind in ["mousePressed", "mouseReleased"]:
            self.send("Input.dispatchMouseEvent", type=kind, x=x, y=y, button="left", clickCount=count)

    def saved_moves(self):
        return json.loads(self.run(f"localStorage.getItem('{SAVE_KEY}')"))["moves"]

    def close(self):
        self.session = {}
        self.send("Browser.close")
        self.process.wait()


def run_checks(*checks):
    """Serves the built site, and calls each check with a tab."""
    chromium = os.environ.get("CHROME_PATH") or shutil.which("chromium")
    if not chromium:
        with open(os.environ["SKIP_FILE"], "w") as file:
            file.write("Chromium wasn't found")
        return

    signal.alarm(120)
    handler = functools.partial(http.server.SimpleHTTPRequestHandler, directory=os.environ["SITE"])
    handler.func.log_message = lambda *_: None
    server = http.server.ThreadingHTTPServer(("127.0.0.1", 0), handler)
    threading.Thread(target=server.serve_forever, daemon=True).start()
    with tempfile.TemporaryDirectory(ignore_cleanup_errors=True) as profile:
        tab = Tab(chromium, profile, f"http://127.0.0.1:{server.server_port}/")
        try:
            for check in checks:
                check(tab)
        finally:
            tab.close()
