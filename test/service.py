"""Starts the built program, stocks it and calls it. This is a helper for the scripts beside it."""
import contextlib
import json
import os
import secrets
import subprocess
import time
import urllib.error
import urllib.request

ADMIN = secrets.token_hex(16)
PORT = int(os.environ["PORT"])
BILLION = 1_000_000_000
opener = urllib.request.build_opener(urllib.request.ProxyHandler({}))


def call(token, method, path, body=None, port=PORT):
    """Returns the reply's status and JSON."""
    request = urllib.request.Request(
        f"http://127.0.0.1:{port}{path}",
        method=method,
        data=None if body is None else json.dumps(body).encode(),
        headers={"Authorization": f"Bearer {token}", "Content-Type": "application/json"},
    )
    try:
        reply = opener.open(request, timeout=60)
    except urllib.error.HTTPError as refusal:
        reply = refusal
    with reply:
        return reply.status, json.loads(reply.read() or "null")


def ok(token, method, path, body=None):
    status, reply = call(token, method, path, body)
    assert 200 <= status < 300, (method, path, status, reply)
    return reply


def timed(what, *request):
    """Like `call`, but prints how long it took, which has to be under 10 seconds."""
    started = time.monotonic()
    status, reply = call(*request)
    seconds = time.monotonic() - started
    print(f"{what}: {status} in {seconds:.2f} s")
    assert seconds < 10
    return status, reply


def psql(statement):
    """Runs SQL straight on the database, and returns the values that it prints."""
    command = ["psql", "-XqAtc", statement, os.environ["DATABASE_URL"]]
    return subprocess.check_output(command, text=True).split()


def hire(role):
    account = ok(ADMIN, "POST", "/accounts", {"name": role, "role": role})
    return ok(ADMIN, "POST", f"/accounts/{account['id']}/token")["token"]


def stock_shop(sales, limits, ink_count=1):
    """Adds a paper, some inks, and a customer for each name in `limits`, with ids from 1. Returns
    the `paper_id` and `ink_ids` for jobs and sheets."""
    paper_id = ok(ADMIN, "POST", "/papers", {"name": "Silk"})["id"]
    ink_ids = [ok(ADMIN, "POST", "/inks", {"name": f"Ink {n}"})["id"] for n in range(ink_count)]
    for name, limit in limits.items():
        ok(sales, "POST", "/customers", {"name": name, "overrun_limit": limit})
    return {"paper_id": paper_id, "ink_ids": ink_ids}


def order(sales, setup, quantity=100, customer_id=1, title="Cards"):
    """Returns the job's id."""
    job = {"customer_id": customer_id, "title": title, "quantity": quantity, **setup}
    return ok(sales, "POST", "/jobs", job)["id"]


def insert_jobs(setup, count, customer_id, quantity):
    """Puts many orders straight in the database, and returns their ids. `quantity` is SQL, in which
    n counts the orders."""
    return sorted(map(int, psql(f"""
        insert into job (customer_id, title, quantity, paper_id, ink_ids)
        select {customer_id}, 'Cards', {quantity}, {setup["paper_id"]}, array{setup["ink_ids"]}
        from generate_series(1, {count}) n returning id
    """)))


def one_slot_each(job_ids):
    return [{"job_id": each, "slots": 1} for each in job_ids]


def read_sheet(token, sheet):
    """The sheet as it is now."""
    return ok(token, "GET", f"/sheets/{sheet['id']}")


def jobs_on(sheet):
    return [job["job_id"] for job in sheet["jobs"]]


@contextlib.contextmanager
def server(port=PORT, admin_token=ADMIN):
    settings = {**os.environ, "PORT": str(port), "ADMIN_TOKEN": admin_token}
    with open(f"server-{port}.log", "w") as log:
        process = subprocess.Popen([os.environ["PROGRAM"]], env=settings, stderr=log)
    try:
        deadline = time.monotonic() + 60
        while not is_up(port):
            assert process.poll() is None and time.monotonic() < deadline, "it didn't start"
            time.sleep(0.05)
        yield
    except BaseException:
        with open(f"server-{port}.log") as log:
            print(*log.readlines()[-20:], sep="")
        raise
    finally:
        process.terminate()
        process.wait()


def is_up(port):
    try:
        opener.open(f"http://127.0.0.1:{port}/healthz", timeout=5).close()
        return True
    except OSError:
        return False
