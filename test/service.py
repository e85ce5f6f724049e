"""Starts the built program, and calls it. This is a helper for the scripts beside it."""
import contextlib
import json
import os
import secrets
import subprocess
import time
import urllib.error
import urllib.request

ADMIN = secrets.token_hex(16)
PORT = int(os.environ["PORT"])
opener = urllib.request.build_opener(urllib.request.ProxyHandler({}))


def call(token, method, path, body=None, port=PORT):
    """Returns the reply's status and JSON."""
    request = urllib.request.Request(
        f"http://127.0.0.1:{port}{path}",
        method=method,
        data=None if body is None else json.dumps(body).encode(),
        headers={"Authorization": f"Bearer {token}", "Content-Type": "application/json"},
    )
    try:
        reply = opener.open(request, timeout=60)
    except urllib.error.HTTPError as refusal:
        reply = refusal
    with reply:
        return reply.status, json.loads(reply.read() or "null")


def ok(token, method, path, body=None):
    status, reply = call(token, method, path, body)
    assert 200 <= status < 300, (method, path, status, reply)
    return reply


def hire(role):
    account = ok(ADMIN, "POST", "/accounts", {"name": role, "role": role})
    return ok(ADMIN, "POST", f"/accounts/{account['id']}/token")["token"]


@contextlib.contextmanager
def server(port=PORT, admin_token=ADMIN):
    settings = {**os.environ, "PORT": str(port), "ADMIN_TOKEN": admin_token}
    with open(f"server-{port}.log", "w") as log:
        process = subprocess.Popen([os.environ["PROGRAM"]], env=settings, stderr=log)
    try:
        deadline = time.monotonic() + 60
        while not is_up(port):
            assert process.poll() is None and time.monotonic() < deadline, "it didn't start"
            time.sleep(0.05)
        yield
    except BaseException:
        with open(f"server-{port}.log") as log:
            print(*log.readlines()[-20:], sep="")
        raise
    finally:
        process.terminate()
        process.wait()


def is_up(port):
    try:
        opener.open(f"http://127.0.0.1:{port}/healthz", timeout=5).close()
        return True
    except OSError:
        return False
