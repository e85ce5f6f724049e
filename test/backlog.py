#!/usr/bin/env python3
"""Planners ask at once what could fill the widest sheet, behind a large backlog that doesn't fit."""
from concurrent.futures import ThreadPoolExecutor

from service import hire, insert_jobs, ok, one_slot_each, order, psql, server, stock_shop

with server(), ThreadPoolExecutor(16) as pool:
    sales, planners = hire("sales"), [hire("planner") for _ in range(16)]
    setup = stock_shop(sales, {"Acme": 0})

    jobs = one_slot_each([order(sales, setup)])
    sheet = {"slots": 1000, "spoilage_percent": 5, "jobs": jobs, **setup}
    ok(planners[0], "POST", "/sheets", sheet)
    insert_jobs(setup, 100_000, 1, 1_000_003)
    psql("analyze job")
    fitting = order(sales, setup)

    def candidates(planner):
        found, query = [], ""
        while True:
            page = ok(planner, "GET", f"/sheets/1/candidates{query}")
            found += [item["job_id"] for item in page["items"]]
            if "next" not in page:
                return found
            query = f"?after={page['next']}"

    assert list(pool.map(candidates, planners)) == [[fitting]] * 16
