#!/usr/bin/env python3
"""Admins on two copies of the server issue tokens while their chain is ended, and add look-alike
names at once. Then a very long chain of tokens is ended, and a very wide one. Last, ADMIN_TOKEN is
changed."""
import hashlib
import os
import subprocess
import time
from concurrent.futures import ThreadPoolExecutor

from service import ADMIN, PORT, call, ok, psql, server

# Adds 100,000 admins. The nth has the token that `token_in` gives, issued under that of {issuer}.
# Each is sealed by the ADMIN_TOKEN whose hash is {root}.
TREE = """
    insert into account (name, role, token_hash, token_seal, issued_under)
    select 'admin', 'admin', sha256(lpad(n::text, 64, '{pad}')::bytea),
      sha256(decode('{root}', 'hex') || sha256(lpad(n::text, 64, '{pad}')::bytea)),
      case when n > 1 then sha256(lpad(({issuer})::text, 64, '{pad}')::bytea) end
    from generate_series(1, 100000) n
"""


def token_in(pad, n):
    return str(n).rjust(64, pad)


def add_admin():
    return ok(ADMIN, "POST", "/accounts", {"name": "admin", "role": "admin"})["id"]


def issue(issuer, account):
    return ok(issuer, "POST", f"/accounts/{account}/token")["token"]


def works(token):
    return {200: True, 401: False}[call(token, "GET", "/papers")[0]]


def race_with_ending(pool, method, delay):
    """Six admins in a chain each lengthen a branch of their own, as the top one's token ends."""
    top = add_admin()
    chain = [issue(ADMIN, top)]
    for _ in range(5):
        chain.append(issue(chain[-1], add_admin()))
    spares = [[add_admin() for _ in range(4)] for _ in chain]

    def branch(at):
        tokens = [chain[at]]
        for spare in spares[at]:
            status, reply = call(tokens[-1], "POST", f"/accounts/{spare}/token", None, PORT + at % 2)
            assert status in (201, 401), (status, reply)
            if status == 201:
                tokens.append(reply["token"])
        return tokens

    branches = pool.map(branch, range(6))
    time.sleep(delay)
    ok(ADMIN, method, f"/accounts/{top}/token")
    assert not any(works(token) for tokens in branches for token in tokens)


def race_for_name(pool, admins, path, n):
    names = [f"{word}{gap}{n}" for word in ("Silk", "silk") for gap in ("", " ", "\t", "\u00a0")]

    def add(at):
        return call(admins[at], "POST", path, {"name": names[at]}, PORT + at % 2)

    answers = sorted((status, reply.get("code")) for status, reply in pool.map(add, range(8)))
    assert answers == [(201, None)] + [(409, "name_taken")] * 7, answers


def end_large_tree(method, pad, issuer):
    path = f"/accounts/{add_admin() + 1}/token"
    tree = TREE.format(pad=pad, issuer=issuer, root=hashlib.sha256(ADMIN.encode()).hexdigest())
    psql(tree)
    last = token_in(pad, 100_000)
    assert call(last, "POST", path)[1]["code"] == "own_issuer"

    started = time.monotonic()
    ok(ADMIN, method, path)
    print(f"{method} above 100,000 tokens: {time.monotonic() - started:.2f} s")
    assert not any(works(token_in(pad, n)) for n in (1, 2, 50_000, 100_000))


with server(PORT), server(PORT + 1), ThreadPoolExecutor(8) as threads:
    bystanders = [issue(ADMIN, add_admin()) for _ in range(8)]
    for turn in range(40):
        race_with_ending(threads, ("DELETE", "POST")[turn % 2], delay=turn / 4000)
        race_for_name(threads, bystanders, ("/papers", "/inks")[turn % 2], turn)

    end_large_tree("DELETE", "a", issuer="n - 1")
    end_large_tree("POST", "b", issuer="1")
    assert all(works(token) for token in bystanders)

with server(admin_token=ADMIN[::-1]):
    assert works(ADMIN[::-1]) and not any(works(token) for token in [ADMIN, *bystanders])

dump = subprocess.check_output(["pg_dump", os.environ["DATABASE_URL"]], text=True)
assert "token_seal" in dump
for value in (ADMIN, ADMIN[::-1]):
    assert value not in dump and value.encode().hex() not in dump
