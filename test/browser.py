"""A tab of the real Chromium, for what a scene can't show: how long the built page takes."""
import json, os, shutil, subprocess, time
from desk import URL


class Tab:
    """It's signed in as the client is. Use it in a `with`."""

    def __init__(self, client):
        program = os.environ.get("CHROME_PATH") or shutil.which("chromium") or "google-chrome"
        flags = "--headless --no-sandbox --remote-debugging-pipe --user-data-dir=chromium --window-size=1280,900"
        # Chromium takes its commands on descriptor 3, and answers on 4.
        command = ["sh", "-c", f'exec "$0" {flags} 3<&0 4>&1 </dev/null >chromium.log 2>&1', program]
        self.process = subprocess.Popen(command, stdin=subprocess.PIPE, stdout=subprocess.PIPE)
        self.last_id, self.unread, self.session = 0, b"", {}
        target = self.send("Target.createTarget", url="about:blank")
        self.session = self.send("Target.attachToTarget", flatten=True, **target)
        for cookie in client.cookie.split("; "):
            name, value = cookie.split("=", 1)
            self.send("Network.setCookie", name=name, value=value, url=URL, secure=name.startswith("__"))

    def __enter__(self):
        return self

    def __exit__(self, *failure):
        self.process.stdin.close()
        self.process.wait()

    def send(self, method, **params):
        self.last_id += 1
        self.process.stdin.write(json.dumps({"id": self.last_id, "method": method, "params": params} | self.session).encode() + b"\0")
        self.process.stdin.flush()
        while True:
            while b"\0" not in self.unread:
                more = self.process.stdout.read1()
                assert more, "Chromium has stopped:\n" + open("chromium.log").read()
                self.unread += more
            text, self.unread = self.unread.split(b"\0", 1)
            if (message := json.loads(text)).get("id") == self.last_id:
                assert "result" in message, message
                return message["result"]

    def evaluate(self, script):
        return self.send("Runtime.evaluate", expression=script, returnByValue=True)["result"].get("value")

    def wait_for(self, script, seconds=60):
        deadline = time.monotonic() + seconds
        while not (value := self.evaluate(script)):
            assert time.monotonic() < deadline, f"never true: {script}\n{self.evaluate('document.body.innerText')[-2000:]}"
            time.sleep(0.02)
        return value

    def open(self, path):
        """A press that comes before the page's script may be dropped, so this waits for it to take over."""
        self.send("Page.navigate", url=URL + path)
        self.wait_for(f"location.pathname == '{path}' && performance.getEntriesByType('resource').some(it => it.name.includes('/_calls/'))")

    def click(self, words):
        """Clicks the link, the button or the labeled field that has just these words."""
        x, y = self.wait_for(f"""(() => {{
          const found = [...document.querySelectorAll("a, button, label")].find(it => it.innerText.trim() == {json.dumps(words)})
          if (!found) return
          const control = found.control ?? found
          control.scrollIntoView({{ block: "center", behavior: "instant" }})
          const box = control.getBoundingClientRect()
          return [box.x + box.width / 2, box.y + box.height / 2]
        }})()""")
        for kind in ["mousePressed", "mouseReleased"]:
            self.send("Input.dispatchMouseEvent", type=kind, x=x, y=y, button="left", clickCount=1)

    def type(self, label, text):
        self.click(label)
        self.evaluate("document.activeElement.select()")
        self.send("Input.insertText", text=text)
