#!/usr/bin/env python3
"""Eight planners on two copies of the server want the same jobs at once, for new sheets and for
their own, while sales staff cancel them. Each job goes to one."""
from concurrent.futures import ThreadPoolExecutor

from service import (
    PORT, call, hire, jobs_on, ok, one_slot_each, order, read_sheet, server, stock_shop,
)

with server(PORT), server(PORT + 1), ThreadPoolExecutor(8) as pool:
    sales, planners = hire("sales"), [hire("planner") for _ in range(8)]
    setup = stock_shop(sales, {"Acme": 0})

    def shares(job_ids):
        return {"spoilage_percent": 5, "jobs": one_slot_each(job_ids)}

    def plan(at, job_ids):
        sheet = {"slots": 4, **shares(job_ids), **setup}
        return call(planners[at], "POST", "/sheets", sheet, PORT + at % 2)

    def replan(at, sheet, job_ids):
        body = {"version": sheet["version"], **shares(job_ids)}
        return call(planners[at], "PUT", f"/sheets/{sheet['id']}/plan", body, PORT + at % 2)

    def race_around_ring(send):
        """Each wants a job that the planner before them wants, and one that the next does."""
        ring = [order(sales, setup) for _ in range(8)]
        replies = list(pool.map(lambda at: send(at, [ring[at], ring[at - 1]]), range(8)))

        promised = {}
        for status, reply in replies:
            if status >= 300:
                assert (status, reply.get("code")) == (409, "job_committed"), (status, reply)
                continue
            for job_id in jobs_on(reply):
                assert job_id not in promised, "a job was committed twice"
                promised[job_id] = reply["id"]

        assert len(promised) >= 6, "a planner was refused though their jobs were free"
        for job_id in ring:
            assert ok(sales, "GET", f"/jobs/{job_id}")["sheet_id"] == promised.get(job_id)
        return replies

    def race_with_cancel(sheet):
        """The plan and the cancel go to different copies of the server."""
        wanted = order(sales, setup)
        planning = pool.submit(replan, 0, sheet, [wanted])
        canceling = pool.submit(call, sales, "DELETE", f"/jobs/{wanted}", None, PORT + 1)
        (planned, plan_reply), (canceled, cancel_reply) = planning.result(), canceling.result()

        if planned == 200:
            assert (canceled, cancel_reply["code"]) == (409, "job_committed"), cancel_reply
            assert read_sheet(sales, sheet) == plan_reply and jobs_on(plan_reply) == [wanted]
        else:
            assert (planned, plan_reply["code"], canceled) == (400, "unknown_job", 204), plan_reply
            assert read_sheet(sales, sheet) == sheet
            assert call(sales, "GET", f"/jobs/{wanted}")[0] == 404

    for _ in range(20):
        assert {status for status, _ in race_around_ring(plan)} == {201, 409}

    sheets = [plan(at, [order(sales, setup)])[1] for at in range(8)]
    for _ in range(20):
        replies = race_around_ring(lambda at, job_ids: replan(at, sheets[at], job_ids))
        sheets = [reply if status == 200 else old for (status, reply), old in zip(replies, sheets)]
        assert [read_sheet(sales, sheet) for sheet in sheets] == sheets

    for _ in range(50):
        race_with_cancel(read_sheet(sales, sheets[0]))
