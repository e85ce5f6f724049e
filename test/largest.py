#!/usr/bin/env python3
"""Sends the largest sheet, orders, correction and page of candidates that the limits allow."""
from service import BILLION, hire, ok, one_slot_each, order, server, stock_shop, timed

LONGEST_NAME = "é" * 200

with server():
    sales, planner = hire("sales"), hire("planner")
    setup = stock_shop(sales, {LONGEST_NAME: BILLION, "Exact": 0}, ink_count=32)

    jobs = one_slot_each(order(sales, setup, BILLION - n, title=LONGEST_NAME) for n in range(1000))
    sheet = {"slots": 1000, "spoilage_percent": 99.99, **setup}
    ok(planner, "POST", "/sheets", sheet)

    status, page = timed("candidates", planner, "GET", "/sheets/1/candidates")
    assert [len(item["options"]) for item in page["items"]] == [1000] * 100

    tiny = order(sales, setup, 1, customer_id=2, title=LONGEST_NAME)
    clashing = {**sheet, "jobs": jobs[:999] + one_slot_each([tiny])}
    status, refusal = timed("conflict", planner, "POST", "/sheets", clashing)
    assert status == 422 and len(refusal["jobs"]) == 1000

    status, full = timed("plan", planner, "POST", "/sheets", {**sheet, "jobs": jobs})
    assert status == 201 and full["run_length"] == 10_000 * BILLION
    assert [job["overrun"] for job in full["jobs"]] == list(range(1000))

    path = f"/sheets/{full['id']}"
    plan = {"version": 1, "spoilage_percent": 0, "jobs": jobs}
    assert timed("replan", planner, "PUT", f"{path}/plan", plan)[1]["run_length"] == BILLION
    assert timed("limit", sales, "PATCH", "/customers/1", {"overrun_limit": 998})[0] == 409
    assert timed("limit", sales, "PATCH", "/customers/1", {"overrun_limit": 999})[0] == 200
    last = f"/jobs/{jobs[-1]['job_id']}"
    assert timed("correct", sales, "PATCH", last, {"quantity": BILLION - 1000})[0] == 409
    assert timed("correct", sales, "PATCH", last, {"quantity": BILLION, "title": "ü" * 200})[0] == 200
    assert timed("discard", planner, "DELETE", f"{path}?version=2")[0] == 204

    ok(planner, "PUT", "/sheets/1/plan", plan)
    assert timed("print", planner, "POST", "/sheets/1/print", {"version": 2})[0] == 200
