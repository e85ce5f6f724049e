#!/usr/bin/env python3
"""Sales staff correct orders on one copy of the server, while planners plan, fill and print them on
another. Each pair ends as it would one after the other."""
import time
from concurrent.futures import ThreadPoolExecutor

from service import PORT, call, hire, ok, one_slot_each, order, read_sheet, server, stock_shop

with server(PORT), server(PORT + 1), ThreadPoolExecutor(16) as pool:
    sales, planner = hire("sales"), hire("planner")
    setup = stock_shop(sales, {"Acme": 10})

    def correct(job_id, quantity):
        status, reply = call(sales, "PATCH", f"/jobs/{job_id}", {"quantity": quantity}, PORT + 1)
        return status, reply.get("code"), reply.get("sheet_id")

    def plan(job_ids, slots=1, **more):
        jobs = one_slot_each(job_ids)
        sheet = {"slots": slots, "spoilage_percent": 0, "jobs": jobs, **setup, **more}
        return ok(planner, "POST", "/sheets", sheet)

    def race_with_plan():
        job_id = order(sales, setup)
        planning, correcting = pool.submit(plan, [job_id]), pool.submit(correct, job_id, 200)
        sheet = planning.result()
        assert (correcting.result(), sheet["run_length"]) in [
            ((200, None, None), 200),
            ((409, "run_too_short", None), 100),
        ], (correcting.result(), sheet)
        assert read_sheet(sales, sheet) == sheet

    def race_with_print():
        job_id = order(sales, setup)
        sheet = plan([job_id])
        printing = pool.submit(ok, planner, "POST", f"/sheets/{sheet['id']}/print", {"version": 1})
        correcting = pool.submit(correct, job_id, 95)
        printed = printing.result()
        assert (correcting.result(), printed["jobs"][0]["overrun"]) in [
            ((200, None, sheet["id"]), 5),
            ((409, "sheet_printed", None), 0),
        ], (correcting.result(), printed)
        assert read_sheet(sales, sheet) == printed

    for _ in range(50):
        race_with_plan()
        race_with_print()

    # Each of these quantities suits any run that the others need, so nothing is refused.
    waiting = [order(sales, setup) for _ in range(200)]
    started = time.monotonic()
    fills, corrections = [], []
    for at, job_id in enumerate(waiting):
        corrections.append(pool.submit(correct, job_id, 95))
        if at % 20 == 0:
            fills.append(pool.submit(plan, [], slots=20, fill_to_run=100))

    assert {each.result()[0] for each in corrections} == {200}
    sheets = [read_sheet(sales, each.result()) for each in fills]
    print(f"200 corrections and 10 fills: {time.monotonic() - started:.2f} s")
    placed = [job for sheet in sheets for job in sheet["jobs"]]
    assert sorted(job["job_id"] for job in placed) == waiting
    assert all(job["copies"] - job["overrun"] == 95 and job["overrun"] in (0, 5) for job in placed)
