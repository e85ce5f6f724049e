// Plans that leave some jobs' slots to the service.
import keys
import server/scenarios
import ./shop { all_open, gang, job_ids, order, per_job, regang, with_shop }

with scenarios
with Keys, keys.KeyChecks = shop.secrets()

test "open jobs get the shortest run, and the fewest slots for it" {
  with_shop(staff => {
    _ = staff.add_jobs([5000, 2500, 1000, 500], 250)
    added = gang(21, all_open([1, 2, 3, 4]), spoilage: 4).save(staff.planner)
    expect added.status() == 201
    expect added.int_at("run_length") == 521 and added.int_at("empty_slots") == 3
    expect per_job(added, "slots") == [10, 5, 2, 1] and per_job(added, "overrun") == [0, 0, 0, 0]
  })
}

test "one copy less in a limit can make the run longer" {
  (limit, run, slots, copies, empty) =
    each((68, 167, [6, 4], [1002, 668], 0), (67, 200, [5, 3], [1000, 600], 2))
  with_shop(staff => {
    _ = staff.add_jobs([1000, 600], limit)
    added = gang(10, all_open([1, 2])).save(staff.planner)
    expect added.int_at("run_length") == run and added.int_at("empty_slots") == empty
    expect per_job(added, "slots") == slots and per_job(added, "copies") == copies
  })
}

test "a job that gives its slots keeps them" {
  with_shop(staff => {
    _ = staff.add_jobs([1000, 600], 1000)
    refused = gang(10, [(1, 10), (2, none)]).save(staff.planner)
    expect refused.status() == 422 and refused.text_at("code") == "too_many_slots"

    added = gang(10, [(1, 2), (2, none)]).save(staff.planner)
    expect added.int_at("run_length") == 500
    expect per_job(added, "slots") == [2, 2] and per_job(added, "copies") == [1000, 1000]
  })
}

test "only a plan with an open job gets no_slot_choice" {
  with_shop(staff => {
    _ = staff.add_jobs([1000, 600], 100)
    refused = gang(10, [(1, 2), (2, none)]).save(staff.planner)
    expect refused.status() == 422 and refused.text_at("code") == "no_slot_choice"
    expect refused.json_at("jobs") == `[{"job_id":1},{"job_id":2}]`
    expect gang(10, [(1, 2), (2, 2)]).save(staff.planner).text_at("code") == "no_run_length"
  })
}

test "the jobs that no_slot_choice names depend on the plan's order" {
  with_shop(staff => {
    _ = staff.add_jobs([100, 200, 300, 400], 0)
    refused = gang(5, all_open([1, 2, 3, 4])).save(staff.planner)
    expect refused.status() == 422 and refused.text_at("code") == "no_slot_choice"
    expect job_ids(refused) == [1, 2, 3]
    expect job_ids(gang(5, all_open([4, 3, 2, 1])).save(staff.planner)) == [4, 3]

    expect staff.planner.get("/sheets").int_at("items.size") == 0
    expect staff.waiting_ids() == [1, 2, 3, 4]
  })
}

test "a plan of open jobs with every fault is refused for each in turn" {
  with_shop(staff => {
    _ = staff.add_jobs([100, 500, 100, 100], 0)
    kraft = order(staff.sales, 1, 100, paper_id: 2).int_at("id")
    _ = gang(1, [(4, 1)]).save(staff.planner)
    _ = gang(2, []).save(staff.planner)

    var jobs = all_open([1, 2, 3, kraft, 4, 9, 9])
    expect regang(2, 7, jobs).save(staff.planner).text_at("code") == "stale_version"
    expect regang(2, 1, jobs).save(staff.planner).text_at("field") == "jobs"
    for code in ["unknown_job", "job_committed", "mismatch", "too_many_slots", "no_slot_choice"] {
      _ = jobs.pop()
      expect regang(2, 1, jobs).save(staff.planner).text_at("code") == code
    }
  })
}

test "null slots leave a job open, and chosen slots are then fixed for candidates" {
  with_shop(staff => {
    _ = staff.add_jobs([100, 25, 100], 0)
    _ = gang(7, []).save(staff.planner)
    plan = `{"version":1,"spoilage_percent":0,"jobs":[{"job_id":1,"slots":null},{"job_id":2}]}`
    changed = staff.planner.put("/sheets/1/plan", plan)
    expect changed.int_at("run_length") == 25 and per_job(changed, "slots") == [4, 1]

    fitting = staff.add_job(50, 0)
    expect job_ids(staff.planner.get("/sheets/1/candidates"), "items") == [fitting]
  })
}
