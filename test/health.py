#!/usr/bin/env python3
"""Cuts the server off from its database, and watches /healthz. The connections that were open never
carry anything again, and nothing says so, as after a failover."""
import contextlib
import os
import select
import socket
import threading
import time
from concurrent.futures import ThreadPoolExecutor
from urllib.parse import urlsplit

from service import ADMIN, PORT, call, is_up, server

database = urlsplit(os.environ["DATABASE_URL"])
listener = socket.create_server(("127.0.0.1", PORT + 1))
cut = threading.Event()  # It's replaced when the database returns.
silent = []  # These are kept, so that they aren't closed.


def relay(client, is_cut):
    with socket.create_connection((database.hostname, database.port)) as postgres:
        other = {client: postgres, postgres: client}
        with contextlib.suppress(ConnectionError):
            while True:
                ready = select.select(list(other), [], [])[0][0]
                if is_cut.is_set():
                    return silent.append(client)
                if not (data := ready.recv(65536)):
                    break
                other[ready].sendall(data)
    client.close()


def accept():
    while True:
        threading.Thread(target=relay, args=(listener.accept()[0], cut), daemon=True).start()


threading.Thread(target=accept, daemon=True).start()
os.environ["DATABASE_URL"] = database.geturl().replace(f":{database.port}/", f":{PORT + 1}/")

def fill_connection_pool():
    with ThreadPoolExecutor(32) as threads:
        assert all(threads.map(lambda _: call(ADMIN, "GET", "/sheets/1")[0] == 404, range(300)))


# If nobody asks during the outage, the server hasn't noticed that its connections are dead.
for is_watched in (True, False):
    with server():
        fill_connection_pool()
        cut.set()
        if is_watched:
            began = time.monotonic()
            time.sleep(1)
            assert call("", "GET", "/healthz")[0] == 503 and time.monotonic() - began < 10

        cut = threading.Event()
        time.sleep(5)
        assert is_up(PORT)
