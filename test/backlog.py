#!/usr/bin/env python3
"""Planners ask at once what could fill the widest sheet, behind a large backlog that doesn't fit."""
import os
import subprocess
from concurrent.futures import ThreadPoolExecutor

from service import ADMIN, hire, ok, server

BACKLOG = """
    insert into job (customer_id, title, quantity, paper_id, ink_ids)
    select 1, 'Flyers', 1000003, 1, array[1] from generate_series(1, 100000);
    analyze job
"""

with server(), ThreadPoolExecutor(16) as pool:
    sales, planners = hire("sales"), [hire("planner") for _ in range(16)]
    ok(ADMIN, "POST", "/papers", {"name": "Silk"})
    ok(ADMIN, "POST", "/inks", {"name": "Black"})
    ok(sales, "POST", "/customers", {"name": "Acme", "overrun_limit": 0})
    setup = {"paper_id": 1, "ink_ids": [1]}
    cards = {"customer_id": 1, "title": "Cards", "quantity": 100, **setup}

    jobs = [{"job_id": ok(sales, "POST", "/jobs", cards)["id"], "slots": 1}]
    sheet = {"slots": 1000, "spoilage_percent": 5, "jobs": jobs, **setup}
    ok(planners[0], "POST", "/sheets", sheet)
    subprocess.run(["psql", "-Xqc", BACKLOG, os.environ["DATABASE_URL"]], check=True)
    fitting = ok(sales, "POST", "/jobs", cards)["id"]

    def candidates(planner):
        found, query = [], ""
        while True:
            page = ok(planner, "GET", f"/sheets/1/candidates{query}")
            found += [item["job_id"] for item in page["items"]]
            if "next" not in page:
                return found
            query = f"?after={page['next']}"

    assert list(pool.map(candidates, planners)) == [[fitting]] * 16
