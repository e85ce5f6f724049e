import keys
import server/scenarios
import ./shop { gang, job_ids, order, regang, with_shop }

with scenarios
with Keys, keys.KeyChecks = shop.secrets()

test "a plan gets its run length, and commits its jobs" {
  with_shop(staff => {
    (cards, tags, waiting) = (staff.add_job(1000, 0), staff.add_job(450, 50), staff.add_job(10, 0))
    added = gang(8, [(tags, 1), (cards, 2)], spoilage: 5).save(staff.planner)
    expect added.status() == 201
    expect added.int_at("run_length") == 527 and added.int_at("empty_slots") == 5
    expect added.json_at("jobs.0") == `{"job_id":1,"slots":2,"copies":1000,"overrun":0}`
    expect added.json_at("jobs.1") == `{"job_id":2,"slots":1,"copies":500,"overrun":50}`

    expect staff.sales.get("/sheets/1").body == added.body
    expect staff.sales.get("/sheets").int_at("items.0.run_length") == 527
    expect staff.sales.get("/jobs?waiting=true").int_at("items.0.id") == waiting
    expect staff.sales.get("/jobs?waiting=false").int_at("items.size") == 2
    expect staff.sales.delete("/jobs/{cards}").text_at("code") == "job_committed"
  })
}

test "a plan that no run suits names the jobs in conflict, and saves nothing" {
  with_shop(staff => {
    jobs = [staff.add_job(100, 10), staff.add_job(100, 900), staff.add_job(500, 0)]
    odd = staff.add_job(101, 0)
    refused = gang(8, [(jobs[0], 1), (jobs[1], 1), (jobs[2], 1), (odd, 2)]).save(staff.planner)
    expect refused.status() == 422 and refused.text_at("code") == "no_run_length"
    expect job_ids(refused) == [jobs[0], jobs[2], odd]
    expect refused.json_at("jobs.0") == `{"job_id":1,"shortest_run":100,"longest_run":110}`
    expect refused.json_at("jobs.2") == `{"job_id":4}`

    expect staff.planner.get("/sheets").int_at("items.size") == 0
    expect staff.planner.get("/jobs?waiting=true").int_at("items.size") == 4
  })
}

test "jobs on other paper or with other inks are named" {
  with_shop(staff => {
    same = staff.add_job(100, 0)
    kraft = order(staff.sales, 1, 100, paper_id: 2).int_at("id")
    gilded = order(staff.sales, 1, 100, ink_ids: [1, 2, 3]).int_at("id")
    refused = gang(8, [(same, 1), (kraft, 1), (gilded, 1)]).save(staff.planner)
    expect refused.text_at("code") == "mismatch" and job_ids(refused) == [kraft, gilded]
  })
}

test "a malformed plan is refused" {
  with_shop(staff => {
    id = staff.add_job(100, 0)
    expect gang(3, [(id, 4)]).save(staff.planner).text_at("code") == "too_many_slots"
    expect gang(3, [(id, 0)]).save(staff.planner).status() == 400
    expect gang(3, [(id, 1), (id, 1)]).save(staff.planner).status() == 400
    expect gang(3, [(id, 1)], spoilage: 100).save(staff.planner).status() == 400
    expect gang(3, [(id, 1)], spoilage: -0.01).save(staff.planner).status() == 400
    expect job_ids(gang(3, [(8, 1), (id, 1), (9, 1)]).save(staff.planner)) == [8, 9]
    expect gang(3, [(id, 1)]).save(staff.sales).status() == 403
  })
}

test "a plan with every fault is refused for each in turn, as they're put right" {
  with_shop(staff => {
    (small, large, printed) = (staff.add_job(100, 0), staff.add_job(500, 0), staff.add_job(100, 0))
    kraft = order(staff.sales, 1, 100, paper_id: 2).int_at("id")
    _ = gang(1, [(printed, 1)]).save(staff.planner)
    _ = shop.print(staff.planner, 1, 1)
    _ = gang(2, []).save(staff.planner)

    var jobs: List<(Int, Int?)> = [(small, 1), (large, 2), (kraft, 1), (printed, 1), (9, 1), (9, 1)]
    expect regang(1, 7, jobs).save(staff.planner).text_at("code") == "sheet_printed"
    expect regang(2, 7, jobs).save(staff.planner).text_at("code") == "stale_version"
    expect regang(2, 1, jobs).save(staff.planner).text_at("field") == "jobs"
    _ = jobs.pop()

    for (code, at_fault) in [("unknown_job", 9), ("job_committed", printed), ("mismatch", kraft)] {
      refused = regang(2, 1, jobs).save(staff.planner)
      expect refused.text_at("code") == code and job_ids(refused) == [at_fault]
      _ = jobs.pop()
    }

    expect regang(2, 1, jobs).save(staff.planner).text_at("code") == "too_many_slots"
    expect regang(2, 1, [(small, 1), (large, 1)]).save(staff.planner).text_at("code")
      == "no_run_length"
    expect regang(2, 1, [(small, 1)]).save(staff.planner).status() == 200
  })
}

test "a new plan replaces the last, and frees the jobs that it leaves out" {
  with_shop(staff => {
    (kept, dropped, added) = (staff.add_job(100, 0), staff.add_job(100, 0), staff.add_job(50, 0))
    _ = gang(4, [(kept, 1), (dropped, 1)]).save(staff.planner)
    changed = regang(1, 1, [(kept, 2), (added, 1)], spoilage: 50).save(staff.planner)
    expect changed.int_at("run_length") == 100 and changed.int_at("version") == 2
    expect job_ids(changed) == [kept, added]
    expect gang(1, [(dropped, 1)]).save(staff.planner).status() == 201
  })
}

test "a refused plan leaves the last one as it was" {
  with_shop(staff => {
    (small, large, elsewhere) =
      (staff.add_job(100, 0), staff.add_job(500, 0), staff.add_job(100, 0))
    before = gang(4, [(small, 1)]).save(staff.planner).body
    _ = gang(4, [(elsewhere, 1)]).save(staff.planner)

    expect regang(1, 1, [(small, 1), (large, 1)]).save(staff.planner).text_at("code")
      == "no_run_length"
    expect regang(1, 1, [(elsewhere, 1)]).save(staff.planner).text_at("code") == "job_committed"
    expect regang(1, 2, []).save(staff.planner).text_at("code") == "stale_version"
    expect regang(9, 1, []).save(staff.planner).status() == 404
    expect regang(1, 1, []).save(staff.sales).status() == 403
    expect staff.planner.get("/sheets/1").body == before
  })
}

test "discarding a sheet frees its jobs" {
  with_shop(staff => {
    id = staff.add_job(100, 0)
    _ = gang(4, [(id, 1)]).save(staff.planner)
    expect staff.planner.delete("/sheets/1?version=2").text_at("code") == "stale_version"
    expect staff.sales.delete("/sheets/1?version=1").status() == 403
    expect staff.planner.delete("/sheets/1?version=1").status() == 204
    expect staff.planner.delete("/sheets/1?version=1").status() == 404
    expect gang(4, [(id, 1)]).save(staff.planner).status() == 201
  })
}

test "a printed sheet keeps its jobs for good" {
  with_shop(staff => {
    id = staff.add_job(100, 0)
    _ = gang(4, [(id, 1)]).save(staff.planner)
    expect shop.print(staff.planner, 1, 1).json_at("is_printed") == "true"

    expect shop.print(staff.planner, 1, 2).text_at("code") == "sheet_printed"
    expect regang(1, 2, []).save(staff.planner).text_at("code") == "sheet_printed"
    expect staff.planner.delete("/sheets/1?version=2").text_at("code") == "sheet_printed"
    expect gang(4, [(id, 1)]).save(staff.planner).text_at("code") == "job_committed"
  })
}

test "a planner only prints the plan that they saw, and only if it has jobs" {
  with_shop(staff => {
    _ = gang(4, []).save(staff.planner)
    expect shop.print(staff.planner, 1, 1).text_at("code") == "sheet_empty"

    _ = regang(1, 1, [(staff.add_job(100, 0), 1)]).save(staff.planner)
    expect shop.print(staff.planner, 1, 1).text_at("code") == "stale_version"
    expect shop.print(staff.sales, 1, 2).status() == 403
    expect shop.print(staff.planner, 1, 2).status() == 200
  })
}
