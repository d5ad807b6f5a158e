"""Drives a headless Chromium for a script, through its debugging pipe."""
import contextlib
import json
import os
import shutil
import subprocess
import time

import built_server

CHROMIUM = os.environ.get("CHROME_PATH") or shutil.which("chromium") or shutil.which("google-chrome")


class Tab:
    def __init__(self, commands, replies):
        self.commands, self.replies = commands, replies
        self.unread, self.sent, self.session = b"", 0, {}
        target = self.send("Target.createTarget", url="about:blank", width=1280, height=900, newWindow=True)
        self.session = self.send("Target.attachToTarget", flatten=True, **target)

    def send(self, method, **params):
        self.sent += 1
        command = {"id": self.sent, "method": method, "params": params, **self.session}
        self.commands.write(json.dumps(command).encode() + b"\0")
        self.commands.flush()
        while True:
            while b"\0" not in self.unread:
                self.unread += self.replies.read1() or exit("Chromium has stopped")
            message, self.unread = self.unread.split(b"\0", 1)
            reply = json.loads(message)
            if reply.get("id") == self.sent:
                return reply.get("result")

    def run(self, script):
        """Returns the script's value, or None if it threw or the page was being replaced."""
        reply = self.send("Runtime.evaluate", expression=script, returnByValue=True)
        return reply and reply["result"].get("value")

    def visit(self, client, path):
        for cookie in client.cookie.split("; "):
            name, value = cookie.split("=", 1)
            self.send("Network.setCookie", name=name, value=value, url=built_server.URL)
        self.run("document.body.remove()")
        self.send("Page.navigate", url=built_server.URL + path)

    def has(self, selector):
        return self.run(f"!!document.querySelector({json.dumps(selector)})")

    def wait_for(self, selector):
        built_server.wait_for(selector, lambda: self.has(selector))

    def click(self, selector, until):
        """Clicks again if need be, since a page that's loading or changing may drop a click."""
        for _ in range(15):
            self.wait_for(selector)
            self.run(f"document.querySelector({json.dumps(selector)}).click()")
            for _ in range(100):
                if self.has(until):
                    return
                time.sleep(0.02)
        raise SystemExit(f"clicking {selector} didn't bring up {until}")

    def type(self, selector, text):
        self.run(f"document.querySelector({json.dumps(selector)}).focus()")
        self.send("Input.insertText", text=text)

    def close_dialog(self):
        self.send("Input.dispatchKeyEvent", type="rawKeyDown", key="Escape", windowsVirtualKeyCode=27)
        self.wait_for("body:not(:has(dialog[open]))")


@contextlib.contextmanager
def tab():
    # Chromium reads commands from descriptor 3, and replies on 4. It only opens our own page.
    flags = "--headless --no-sandbox --no-proxy-server --remote-debugging-pipe --user-data-dir=chromium"
    chromium = subprocess.Popen(
        ["sh", "-c", f'exec "$0" {flags} 3<&0 4>&1 >chromium.log 2>&1', CHROMIUM],
        stdin=subprocess.PIPE,
        stdout=subprocess.PIPE,
    )
    try:
        yield Tab(chromium.stdin, chromium.stdout)
    finally:
        chromium.terminate()
        chromium.wait()
