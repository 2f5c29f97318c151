"""Drives Chromium, for what a scene can't see: where each letter is drawn, and what's hidden."""
import contextlib, json, os, pathlib, shutil, signal, subprocess, sys, tempfile, time
from rig import until


def javascript(name):
    """The function in a file beside this one, for `Tab.run`."""
    return pathlib.Path(__file__).with_name(name).read_text()


def wait_for_play_sh():
    """Scripts run side by side, and play.sh often fails to tidy up if other browsers are busy."""
    find = "pgrep -f '^[^ ]+ [^ ]*/(play.sh|screenshots.mjs)'"
    for _ in range(120):
        if subprocess.run(find, shell=True, capture_output=True).returncode != 0:
            return
        time.sleep(0.5)


@contextlib.contextmanager
def chromium():
    """Skips the script if there's no Chromium."""
    names = [os.environ.get("CHROME_PATH", ""), "chromium", "chromium-browser", "google-chrome"]
    path = next(filter(None, map(shutil.which, names)), None)
    if not path:
        with open(os.environ["SKIP_FILE"], "w") as reason:
            reason.write("Chromium wasn't found")
        sys.exit()

    wait_for_play_sh()
    profile = tempfile.mkdtemp(dir=os.getcwd())

    # It takes commands on descriptor 3 and answers on 4. Its sandbox won't start as root, and it
    # only opens our own pages.
    flags = ["--headless", "--no-sandbox", "--hide-scrollbars", "--remote-debugging-pipe", f"--user-data-dir={profile}"]
    command = ["sh", "-c", 'exec "$@" 3<&0 4>&1 >chromium.log 2>&1', "sh", path, *flags]
    process = subprocess.Popen(command, stdin=subprocess.PIPE, stdout=subprocess.PIPE, start_new_session=True)
    try:
        yield Chromium(process)
    finally:
        os.killpg(process.pid, signal.SIGKILL)
        process.wait()


class Chromium:
    def __init__(self, process):
        self.process, self.unread, self.last_id, self.computers = process, b"", 0, {}

    def send(self, method, session=None, **params):
        self.last_id += 1
        command = dict(id=self.last_id, method=method, params=params) | (dict(sessionId=session) if session else {})
        self.process.stdin.write(json.dumps(command).encode() + b"\0")
        self.process.stdin.flush()
        while True:
            while b"\0" not in self.unread:
                more = self.process.stdout.read1()
                assert more, open("chromium.log").read()
                self.unread += more
            message, self.unread = self.unread.split(b"\0", 1)
            reply = json.loads(message)
            if reply.get("id") == self.last_id:
                assert "result" in reply, (method, reply)
                return reply["result"]

    def open_tab(self, client):
        """A tab that has this client's session. Only that client's tabs share its cookies and storage."""
        if client not in self.computers:
            self.computers[client] = self.send("Target.createBrowserContext")["browserContextId"]
        target = self.send("Target.createTarget", url="about:blank", browserContextId=self.computers[client])["targetId"]
        tab = Tab(self, self.send("Target.attachToTarget", targetId=target, flatten=True)["sessionId"])
        name, value = client.cookie.split("=", 1)
        tab.send("Network.setCookie", name=name, value=value, url=os.environ["URL"])
        tab.resize(1280)
        return tab


class Tab:
    def __init__(self, browser, session):
        self.browser, self.session = browser, session

    def send(self, method, **params):
        return self.browser.send(method, self.session, **params)

    def run(self, function, *arguments):
        """Calls a JavaScript function in the page."""
        call = f"({function})(...{json.dumps(arguments)})"
        reply = self.send("Runtime.evaluate", expression=call, awaitPromise=True, returnByValue=True)
        assert "exceptionDetails" not in reply, reply
        return reply["result"].get("value")

    def has(self, selector):
        return self.run("selector => document.querySelector(selector) !== null", selector)

    def wait_for(self, selector):
        try:
            until(lambda: self.has(selector))
        except TimeoutError:
            shown = self.run("() => `${location.pathname}\\n${document.body.innerText}`")
            raise TimeoutError(f"{selector} never came. The page is {shown}") from None

    def visit(self, path, selector):
        """Opens a screen, and waits until the page's script has drawn `selector`."""
        self.send("Page.navigate", url=os.environ["URL"] + path)
        until(lambda: self.run("() => document.readyState === 'complete'"))

        # The script takes this away as it takes over a screen that the server drew.
        until(lambda: not self.has("#first-draw"))
        self.wait_for(selector)

    def resize(self, width):
        self.send("Emulation.setDeviceMetricsOverride", width=width, height=800, deviceScaleFactor=1, mobile=False)

    def click(self, label):
        """Presses the button or link whose name begins with `label`."""
        press = """label => {
          const name = control => control.ariaLabel ?? control.textContent.trim();
          const control = [...document.querySelectorAll("button, a")].find(it => name(it).startsWith(label));
          control?.click();
          return control !== undefined;
        }"""
        until(lambda: self.run(press, label))

    def type(self, selector, text):
        self.run("selector => { const field = document.querySelector(selector); field.focus(); field.select() }", selector)
        self.send("Input.insertText", text=text)
