#!/usr/bin/env python3
"""Eight planners on two copies of the server want the same jobs at once. Each job goes to one."""
from concurrent.futures import ThreadPoolExecutor

from service import ADMIN, PORT, call, hire, ok, server

with server(PORT), server(PORT + 1), ThreadPoolExecutor(8) as pool:
    sales, planners = hire("sales"), [hire("planner") for _ in range(8)]
    ok(ADMIN, "POST", "/papers", {"name": "Silk"})
    ok(ADMIN, "POST", "/inks", {"name": "Black"})
    ok(sales, "POST", "/customers", {"name": "Acme", "overrun_limit": 0})
    setup = {"paper_id": 1, "ink_ids": [1]}

    def order():
        job = {"customer_id": 1, "title": "Cards", "quantity": 100, **setup}
        return ok(sales, "POST", "/jobs", job)["id"]

    def plan(at, job_ids):
        jobs = [{"job_id": job_id, "slots": 1} for job_id in job_ids]
        sheet = {"slots": 4, "spoilage_percent": 5, "jobs": jobs, **setup}
        return call(planners[at], "POST", "/sheets", sheet, PORT + at % 2)

    for _ in range(20):
        # Each wants a job that the planner before them wants, and one that the next does.
        ring = [order() for _ in range(8)]
        replies = list(pool.map(lambda at: plan(at, [ring[at], ring[at - 1]]), range(8)))

        promised = {}
        for status, reply in replies:
            if status != 201:
                assert (status, reply.get("code")) == (409, "job_committed"), (status, reply)
                continue
            for job in reply["jobs"]:
                assert job["job_id"] not in promised, "a job was committed twice"
                promised[job["job_id"]] = reply["id"]

        assert len(promised) >= 6, "a planner was refused though their jobs were free"
        for job_id in ring:
            assert ok(sales, "GET", f"/jobs/{job_id}")["sheet_id"] == promised.get(job_id)
