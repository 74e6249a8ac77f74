"""Runs the built site in a real Chromium, for the troubles that a page test can't cause."""
import contextlib, functools, http.server, json, os, select, shutil, signal, subprocess, tempfile
import threading, time


class Files(http.server.SimpleHTTPRequestHandler):
    def log_message(self, *_):
        pass


@contextlib.contextmanager
def site_and_profile():
    files = functools.partial(Files, directory=os.environ["SITE"])
    with http.server.ThreadingHTTPServer(("127.0.0.1", 0), files) as server:
        threading.Thread(target=server.serve_forever, daemon=True).start()
        with tempfile.TemporaryDirectory(ignore_cleanup_errors=True) as profile:
            yield f"http://127.0.0.1:{server.server_port}/", profile
        server.shutdown()


class Browser:
    """A browser with the game open. It's killed at the end of its `with`, as in a crash."""

    def __init__(self, url, profile, *flags):
        program = os.environ.get("CHROME_PATH") or os.environ.get("CHROME") or shutil.which("chromium")
        # DevTools reads its commands from descriptor 3, and answers on 4.
        self.process = subprocess.Popen(
            ["sh", "-c", 'exec "$@" 3<&0 4>&1 </dev/null >/dev/null 2>&1', "sh", program, "--headless",
             "--no-sandbox", "--remote-debugging-pipe", f"--user-data-dir={profile}", *flags],
            stdin=subprocess.PIPE, stdout=subprocess.PIPE, bufsize=0, start_new_session=True)
        self.url, self.unread, self.last_id, self.session = url, b"", 0, None

    def __enter__(self):
        try:
            tab = self.call("Target.createTarget", url="about:blank", width=1280, height=900, newWindow=True)
            self.session = self.call("Target.attachToTarget", flatten=True, **tab)["sessionId"]
            self.open_game()
        except BaseException:
            self.__exit__()
            raise
        return self

    def __exit__(self, *_):
        os.killpg(self.process.pid, signal.SIGKILL)
        self.process.wait()

    def call(self, method, **params):
        self.last_id += 1
        command = {"id": self.last_id, "method": method, "params": params}
        if not method.startswith(("Target.", "Browser.")):
            command["sessionId"] = self.session
        self.process.stdin.write(json.dumps(command).encode() + b"\0")
        while True:
            while b"\0" not in self.unread:
                assert select.select([self.process.stdout], [], [], 120)[0], f"no answer to {method}"
                more = self.process.stdout.read(1 << 16)
                assert more, "the browser has gone"
                self.unread += more
            text, self.unread = self.unread.split(b"\0", 1)
            reply = json.loads(text)
            if reply.get("id") == self.last_id:
                assert "error" not in reply, reply
                return reply["result"]

    def run(self, script):
        result = self.call("Runtime.evaluate", expression=script, returnByValue=True, awaitPromise=True)
        assert "exceptionDetails" not in result, result
        return result["result"].get("value")

    def wait_for(self, what, condition, seconds=60):
        deadline = time.monotonic() + seconds
        while not condition():
            assert time.monotonic() < deadline, f"gave up waiting for {what}"
            time.sleep(0.05)

    def open_game(self):
        self.call("Page.navigate", url=self.url)
        self.wait_for("the game to open", lambda: self.run("document.querySelector('.stage')?.width > 300"))

    def texts(self, selector):
        return self.run(f"[...document.querySelectorAll({selector!r})].map(it => it.textContent.trim())")

    def click(self, label):
        find = f"""[...document.querySelectorAll('button:enabled')]
            .find(it => (it.ariaLabel ?? it.textContent.trim()) == {label!r})"""
        self.wait_for(label, lambda: self.run(f"(it => (it?.click(), !!it))({find})"))

    def hold_space(self, is_down):
        kind = "keyDown" if is_down else "keyUp"
        self.call("Input.dispatchKeyEvent", type=kind, key=" ", code="Space", windowsVirtualKeyCode=32)
