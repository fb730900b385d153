"""Starts the built server and calls it, for the scripts in test/ and slow/.

Each starts in an empty folder, with the program's path in PROGRAM and its address in URL.
"""
import contextlib
import json
import os
import subprocess
import tempfile
import time
import urllib.error
import urllib.request

PASSWORD = "a long password"


class Server:
    """Runs the program in `folder`. Unless the settings have DATA, it uses its default there."""

    def __init__(self, folder, settings):
        self.folder, self.settings = folder, settings
        self.data = os.path.join(folder, settings.get("DATA", "data"))
        self._start()

    def _start(self):
        env = {name: value for name, value in os.environ.items() if name != "DATA"}
        env.update(ADMIN_NAME="root", ADMIN_PASSWORD=PASSWORD, **self.settings)
        program = os.path.abspath(os.environ["PROGRAM"])
        self.process = subprocess.Popen([program], cwd=self.folder, env=env, stdout=subprocess.PIPE)
        assert self.process.stdout.readline(), "the server didn't start"

    def stop(self):
        self.process.terminate()
        assert self.process.wait(20) == 0, "the server didn't stop cleanly"

    def kill(self):
        self.process.kill()
        self.process.wait()

    def restart(self, **settings):
        """Kills it, and starts it again on the same data."""
        self.kill()
        self.settings.update(settings)
        self._start()


@contextlib.contextmanager
def fresh_server(**settings):
    with tempfile.TemporaryDirectory(dir=".") as folder:
        server = Server(folder, settings)
        try:
            yield server
        finally:
            server.kill()


def send(token, method, path, body=None, key=None):
    data = None if body is None else json.dumps(body).encode()
    request = urllib.request.Request(os.environ["URL"] + path, data, method=method)
    request.add_header("Content-Type", "application/json")
    if token:
        request.add_header("Authorization", f"Bearer {token}")
    if key:
        request.add_header("Idempotency-Key", key)
    began = time.monotonic()
    try:
        reply = urllib.request.urlopen(request, timeout=60)
    except urllib.error.HTTPError as refusal:
        reply = refusal
    text = reply.read()
    print(f"{method} {path}: {reply.status}, {len(text)} bytes, {time.monotonic() - began:.2f} s")
    return reply.status, json.loads(text) if text else None


def call(token, method, path, status, body=None, key=None):
    got, answer = send(token, method, path, body, key)
    assert got == status, str(answer)[:500]
    return answer


def hire(root, who, role):
    token = call(None, "POST", "/join", 200, {"name": who, "password": PASSWORD})["token"]
    call(root, "PUT", f"/members/{who}/role", 204, {"role": role})
    return token


def log_in(who):
    return call(None, "POST", "/login", 200, {"name": who, "password": PASSWORD})["token"]


def hire_staff():
    """Returns the tokens of a planner and a technician."""
    root = log_in("root")
    return hire(root, "pia", "planner"), hire(root, "tom", "technician")


def propose(token, sheet, body):
    """Returns the new amendment's path."""
    amendments = call(token, "POST", f"{sheet}/amendments", 201, body)["amendments"]
    return f"{sheet}/amendments/{amendments[-1]['id']}"
