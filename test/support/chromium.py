"""Drives the built site in a real Chromium, for what a page test can't do: take time, and crash."""
import contextlib
import functools
import http.server
import json
import os
import shutil
import signal
import subprocess
import tempfile
import threading
import time


class QuietHandler(http.server.SimpleHTTPRequestHandler):
    def log_message(self, *_):
        pass


@contextlib.contextmanager
def built_site():
    """Gives the address at which it's served."""
    with tempfile.TemporaryDirectory() as folder:
        subprocess.run(["stet", "build", "-o", f"{folder}/site"], check=True, capture_output=True)
        handler = functools.partial(QuietHandler, directory=f"{folder}/site")
        with http.server.ThreadingHTTPServer(("127.0.0.1", 0), handler) as server:
            threading.Thread(target=server.serve_forever, daemon=True).start()
            yield f"http://127.0.0.1:{server.server_port}/"
            server.shutdown()


class Chromium:
    """A browser with one tab. It's killed at the end of a `with`, and has no chance to save anything."""

    def __init__(self, profile):
        program = os.environ.get("CHROME_PATH") or os.environ.get("CHROME") or shutil.which("chromium")
        flags = ["--headless", "--no-sandbox", "--remote-debugging-pipe", f"--user-data-dir={profile}"]

        # It takes commands on descriptor 3, and answers on 4.
        command = ["sh", "-c", 'exec "$@" 3<&0 4>&1 </dev/null >/dev/null 2>&1', "sh", program, *flags]
        self.process = subprocess.Popen(
            command, stdin=subprocess.PIPE, stdout=subprocess.PIPE, start_new_session=True
        )
        self.watchdog = threading.Timer(180, self.kill)
        self.watchdog.start()
        self.sent, self.unread, self.session = 0, b"", {}

    def __enter__(self):
        target = self.call("Target.createTarget", url="about:blank")["targetId"]
        self.session = self.call("Target.attachToTarget", targetId=target, flatten=True)
        return self

    def __exit__(self, *_):
        self.watchdog.cancel()
        self.kill()
        self.process.wait()

    def kill(self):
        os.killpg(self.process.pid, signal.SIGKILL)

    def call(self, method, **params):
        self.sent += 1
        message = {"id": self.sent, "method": method, "params": params, **self.session}
        self.process.stdin.write(json.dumps(message).encode() + b"\0")
        self.process.stdin.flush()
        while True:
            while b"\0" not in self.unread:
                more = self.process.stdout.read1()
                assert more, "Chromium has gone"
                self.unread += more
            answer, self.unread = self.unread.split(b"\0", 1)
            if json.loads(answer).get("id") == self.sent:
                return json.loads(answer)["result"]

    def value_of(self, script):
        answer = self.call("Runtime.evaluate", expression=script, returnByValue=True, awaitPromise=True)
        assert "exceptionDetails" not in answer, answer
        return answer["result"].get("value")

    def count_work(self):
        self.call("Performance.enable", timeDomain="threadTicks")

    def work_done(self):
        """These are seconds of the page's own work, so other tests that run meanwhile don't add to them."""
        metrics = self.call("Performance.getMetrics")["metrics"]
        return next(metric["value"] for metric in metrics if metric["name"] == "TaskDuration")

    def texts(self, selector):
        return self.value_of(f"[...document.querySelectorAll({selector!r})].map(it => it.textContent)")

    def wait_for(self, selector):
        """Returns once a match has been painted."""
        while not self.texts(selector):
            time.sleep(0.02)
        self.value_of("new Promise(done => requestAnimationFrame(() => setTimeout(done)))")

    def open(self, address):
        self.call("Page.navigate", url=address)
        self.wait_for("#stage")

    def click(self, *labels):
        for label in labels:
            self.value_of(
                "[...document.querySelectorAll('button')]"
                f".find(it => (it.ariaLabel ?? it.textContent) == {label!r}).click()"
            )
