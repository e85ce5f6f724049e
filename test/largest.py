#!/usr/bin/env python3
"""Sends the largest sheet, orders, correction and page of candidates that the limits allow."""
import time

from service import ADMIN, call, hire, ok, server

BILLION = 1_000_000_000


def timed(what, *request):
    started = time.monotonic()
    reply = call(*request)
    print(f"{what}: {reply[0]} in {time.monotonic() - started:.2f} s")
    return reply


with server():
    sales, planner = hire("sales"), hire("planner")
    ok(ADMIN, "POST", "/papers", {"name": "Silk"})
    inks = [ok(ADMIN, "POST", "/inks", {"name": f"Ink {n}"})["id"] for n in range(32)]
    ok(sales, "POST", "/customers", {"name": "é" * 200, "overrun_limit": BILLION})
    ok(sales, "POST", "/customers", {"name": "Exact", "overrun_limit": 0})
    setup = {"paper_id": 1, "ink_ids": inks}

    def order(customer_id, quantity):
        job = {"customer_id": customer_id, "title": "é" * 200, "quantity": quantity, **setup}
        return {"job_id": ok(sales, "POST", "/jobs", job)["id"], "slots": 1}

    jobs = [order(1, BILLION - n) for n in range(1000)]
    sheet = {"slots": 1000, "spoilage_percent": 99.99, **setup}
    ok(planner, "POST", "/sheets", sheet)

    status, page = timed("candidates", planner, "GET", "/sheets/1/candidates")
    assert [len(item["options"]) for item in page["items"]] == [1000] * 100

    clashing = {**sheet, "jobs": jobs[:999] + [order(2, 1)]}
    status, refusal = timed("conflict", planner, "POST", "/sheets", clashing)
    assert status == 422 and len(refusal["jobs"]) == 1000

    status, full = timed("plan", planner, "POST", "/sheets", {**sheet, "jobs": jobs})
    assert status == 201 and full["run_length"] == 10_000 * BILLION
    assert [job["overrun"] for job in full["jobs"]] == list(range(1000))

    path = f"/sheets/{full['id']}"
    plan = {"version": 1, "spoilage_percent": 0, "jobs": jobs}
    assert timed("replan", planner, "PUT", f"{path}/plan", plan)[1]["run_length"] == BILLION
    assert timed("limit", sales, "PATCH", "/customers/1", {"overrun_limit": 998})[0] == 409
    assert timed("limit", sales, "PATCH", "/customers/1", {"overrun_limit": 999})[0] == 200
    last = f"/jobs/{jobs[-1]['job_id']}"
    assert timed("correct", sales, "PATCH", last, {"quantity": BILLION - 1000})[0] == 409
    assert timed("correct", sales, "PATCH", last, {"quantity": BILLION, "title": "ü" * 200})[0] == 200
    assert timed("discard", planner, "DELETE", f"{path}?version=2")[0] == 204

    ok(planner, "PUT", "/sheets/1/plan", plan)
    assert timed("print", planner, "POST", "/sheets/1/print", {"version": 2})[0] == 200
