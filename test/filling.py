#!/usr/bin/env python3
"""Sends the largest plans with open jobs and filling, and has many planners fill at once."""
from concurrent.futures import ThreadPoolExecutor

from service import ADMIN, BILLION, PORT, hire, insert_jobs, jobs_on, ok, server, stock_shop, timed

LOOSE, EXACT = 1, 2  # customers


def left_open(job_ids):
    return [{"job_id": each} for each in job_ids]


with server(PORT), server(PORT + 1), ThreadPoolExecutor(24) as pool:
    sales, planner = hire("sales"), hire("planner")
    setup = stock_shop(sales, {"Loose": BILLION, "Exact": 0}, ink_count=32)

    def on_new_paper(name, slots=1000):
        paper_id = ok(ADMIN, "POST", "/papers", {"name": name})["id"]
        return {**setup, "paper_id": paper_id, "slots": slots, "spoilage_percent": 0}

    def preview_and_save(what, body, sheet_id=None):
        path = "/sheets" if sheet_id is None else f"/sheets/{sheet_id}"
        saving = ("POST", path) if sheet_id is None else ("PUT", f"{path}/plan")
        _, shown = timed(f"{what}, previewed", planner, "POST", f"{path}/preview", body)
        _, saved = timed(what, planner, *saving, body)
        assert shown == {k: v for k, v in saved.items() if k not in ("id", "version", "is_printed")}
        return saved

    # Each of these has a stretch of runs for every number of slots.
    sheet = on_new_paper("Wide")
    wide = insert_jobs(sheet, 3000, LOOSE, f"{BILLION} - n * 1009")
    tiny = insert_jobs(sheet, 1, EXACT, 1)
    refusal = preview_and_save("conflict", {**sheet, "jobs": left_open(wide[:999] + tiny)})
    assert refusal["code"] == "no_slot_choice" and jobs_on(refusal) == wide[:1] + tiny

    body = {**sheet, "jobs": left_open(wide[:1000]), "fill_to_run": BILLION}
    full = preview_and_save("1,000 open jobs", {**body, "spoilage_percent": 99.99})
    assert jobs_on(full) == wide[:1000] and full["run_length"] == (BILLION - 1009) * 10_000

    plan = {"version": 1, "spoilage_percent": 0, "jobs": [], "fill_to_run": BILLION}
    assert jobs_on(preview_and_save("1,000 added", plan, full["id"])) == wide[1000:2000]

    # Nearly all are skipped, while the sheet still has its most ways to share out the slots.
    skipping = {**sheet, "fill_to_run": 2_000_000}
    previews = pool.map(
        lambda _: timed("skipping", planner, "POST", "/sheets/preview", skipping), range(16)
    )
    assert all(status == 200 and jobs_on(shown) == wide[:2] for status, shown in previews)

    # The 2,000th job is tried, and the next isn't. Those listed or taken off don't count.
    sheet = on_new_paper("Deep", slots=4)
    taken_off, listed = insert_jobs(sheet, 2, EXACT, 100)
    first = ok(planner, "POST", "/sheets", {**sheet, "jobs": left_open([taken_off])})
    insert_jobs(sheet, 1999, EXACT, 1_000_003)
    last_tried, _ = insert_jobs(sheet, 2, EXACT, 100)
    plan = {**plan, "jobs": left_open([listed]), "fill_to_run": 100}
    deep = preview_and_save("2,000 tried", plan, first["id"])
    assert jobs_on(deep) == [listed, last_tried] and deep["fill_cut_short"] is True

    # All want the same oldest jobs, on two copies of the server.
    planners = [hire("planner") for _ in range(24)]
    for slots in (4, 21, 200):
        body = {**on_new_paper(f"Busy {slots}", slots), "fill_to_run": 500}
        waiting = insert_jobs(body, 24 * slots + 2000, EXACT, 500)
        replies = list(pool.map(
            lambda at: timed("race", planners[at], "POST", "/sheets", body, PORT + at % 2), range(24)
        ))
        assert [status for status, _ in replies] == [201] * 24, [r for r in replies if r[0] != 201]
        in_turn = [waiting[at * slots:(at + 1) * slots] for at in range(24)]
        assert sorted(jobs_on(reply) for _, reply in replies) == in_turn
