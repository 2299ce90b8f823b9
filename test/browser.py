"""Drives Chromium, to find where each character is drawn. A scene can only measure an element."""

import contextlib
import json
import os
import shutil
import subprocess
import sys
import tempfile
import time

# Gives each paragraph's characters, with how far from the left each is drawn once the paragraph is
# on one line. It leaves out spaces, hidden characters, initials and a drawing's upright label.
MEASURE = """() => {
  const paragraphs = new Map(), range = document.createRange()
  const walker = document.createTreeWalker(document.body, NodeFilter.SHOW_TEXT)
  for (const it of document.body.querySelectorAll("*")) it.style.textWrapMode = "nowrap"
  for (let node; node = walker.nextNode();) {
    let block = node.parentElement
    if (block.closest(".avatar, svg")) continue
    while (getComputedStyle(block).display == "inline") block = block.parentElement
    if (!paragraphs.has(block)) paragraphs.set(block, [])
    for (const {0: char, index} of node.data.matchAll(/[^\\s\\p{Cf}\\p{Cc}]/gu)) {
      range.setStart(node, index)
      range.setEnd(node, index + char.length)
      const {left, width, height} = range.getBoundingClientRect()
      if (height) paragraphs.get(block).push([left + width / 2, char])
    }
  }
  return [...paragraphs.values()]
}"""

# The server draws the first screen, which begins with a comment until the script has taken it over.
# A press from here would be lost before then.
IS_READY = """selector => document.body?.firstChild?.data != "first-draw"
  && [...document.querySelectorAll(selector)].some(it => it.checkVisibility())"""


class Tab:
    def __init__(self, commands, replies, client):
        self.commands, self.replies, self.session = commands, replies, {}
        self.unread, self.sent = b"", 0
        self.origin = client.headers["origin"]
        target = self.send("Target.createTarget", url="about:blank")
        self.session = self.send("Target.attachToTarget", flatten=True, **target)
        self.send("Emulation.setDeviceMetricsOverride",
                  width=1600, height=1000, deviceScaleFactor=1, mobile=False)
        self.send("Page.navigate", url=self.origin)

    def send(self, method, **params):
        self.sent += 1
        command = {"id": self.sent, "method": method, "params": params} | self.session
        self.commands.write(json.dumps(command).encode() + b"\0")
        while True:
            while b"\0" not in self.unread:
                self.unread += self.replies.read(1 << 16) or sys.exit("Chromium has stopped.")
            message, self.unread = self.unread.split(b"\0", 1)
            reply = json.loads(message)
            if reply.get("id") == self.sent:
                assert "error" not in reply, (method, reply)
                return reply["result"]

    def run(self, function, *arguments):
        call = f"({function})(...{json.dumps(arguments)})"
        reply = self.send("Runtime.evaluate", expression=call, returnByValue=True)
        assert "exceptionDetails" not in reply, reply
        return reply["result"].get("value")

    def wait_for(self, selector):
        for _ in range(600):
            if self.run(IS_READY, selector):
                return
            time.sleep(0.05)
        sys.exit(f"There's no {selector} in: " + self.run("() => document.body.innerText"))

    def visit(self, address, selector):
        """Loads the page afresh, and waits until it has drawn what matches the selector."""
        self.run("() => document.body?.replaceChildren()")
        self.send("Page.navigate", url=self.origin + address)
        self.wait_for(selector)

    def click(self, selector):
        self.wait_for(selector)
        self.run("s => document.querySelector(s).click()", selector)

    def type(self, selector, text):
        self.wait_for(selector)
        self.run("s => { const it = document.querySelector(s); it.focus(); it.select() }", selector)
        self.send("Input.insertText", text=text)

    def sign_in(self, email, password):
        self.type("[name=email]", email)
        self.type("[name=password]", password)
        self.click("form .primary")
        self.wait_for(".shell")

    def set_printing(self, is_printing):
        self.send("Emulation.setEmulatedMedia", media="print" if is_printing else "screen")

    def paragraphs(self):
        """Gives each one twice: in the order of its text, and as it's drawn from left to right."""
        joined = lambda glyphs: "".join(char for _, char in glyphs)
        return [(joined(it), joined(sorted(it))) for it in self.run(MEASURE)]


@contextlib.contextmanager
def open_tab(client):
    """Gives a tab on the sign-in form of the client's server."""
    names = ["chromium", "chromium-browser", "google-chrome"]
    program = next(filter(None, map(shutil.which, names)), None) or sys.exit("There's no Chromium.")
    with tempfile.TemporaryDirectory(ignore_cleanup_errors=True) as profile:
        flags = ["--headless", "--remote-debugging-pipe", f"--user-data-dir={profile}"]
        if os.getuid() == 0:
            flags.append("--no-sandbox")  # It can't start as root with one.

        # It reads its commands from descriptor 3, and replies on 4.
        command = ["sh", "-c", 'exec "$@" 3<&0 4>&1 >/dev/null 2>&1', "sh", program, *flags]
        pipe = subprocess.PIPE
        with subprocess.Popen(command, stdin=pipe, stdout=pipe, bufsize=0) as chromium:
            try:
                yield Tab(chromium.stdin, chromium.stdout, client)
            finally:
                chromium.terminate()
