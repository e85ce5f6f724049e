// Plans that ask for waiting jobs to be added, with `fill_to_run`.
import keys
import server/scenarios { Reply }
import ./shop { all_open, gang, job_ids, per_job, regang, with_shop }

with scenarios
with Keys, keys.KeyChecks = shop.secrets()

test "waiting jobs are added, oldest first, while the run stays within fill_to_run" {
  cases: List<(Int, Int, List<Int>, List<Int>, Int)> = [
    (527, 527, [1, 3, 5, 6], [2, 1, 3, 1], 1),
    (526, 264, [1, 3, 6], [4, 2, 2], 0),
    (100, 132, [1], [8], 0),
  ]
  (fill_to_run, run, ids, slots, empty) = each(cases)
  with_shop(staff => {
    staff.add_mixed_jobs()
    added = gang(8, all_open([1]), spoilage: 5, fill_to_run: fill_to_run).save(staff.planner)
    expect added.status() == 201
    expect added.int_at("run_length") == run and added.int_at("empty_slots") == empty
    expect job_ids(added) == ids and per_job(added, "slots") == slots
    expect staff.waiting_ids() == [1, 2, 3, 4, 5, 6, 7].filter(id => not ids.has(id))
  })
}

test "fill_to_run is a whole number from 1 to 1,000,000,000, or null" {
  with_shop(staff => {
    staff.add_mixed_jobs()
    sheet = `"paper_id":1,"ink_ids":[1,2],"slots":8,"spoilage_percent":5,"jobs":[{"job_id":1}]`
    plan = `"version":1,"spoilage_percent":5,"jobs":[{"job_id":1}]`
    expect job_ids(staff.planner.post("/sheets", "\{{sheet},\"fill_to_run\":null}")) == [1]

    for bad in ["0", "-1", "1000000001", "527.5", `"527"`] {
      expect staff.planner.post("/sheets", "\{{sheet},\"fill_to_run\":{bad}}").status() == 400
      expect staff.planner.put("/sheets/1/plan", "\{{plan},\"fill_to_run\":{bad}}").status() == 400
    }

    expect job_ids(regang(1, 1, all_open([1]), fill_to_run: 1_000_000_000).save(staff.planner))
      == [1, 2]
  })
}

test "the listed jobs are refused just as they would be without filling" {
  with_shop(staff => {
    _ = staff.add_jobs([1000, 600, 500], 100)
    cases: List<(List<(Int, Int?)>, Text)> = [
      ([(1, 2), (2, 2)], "no_run_length"),
      ([(1, 2), (2, none)], "no_slot_choice"),
      ([(1, 10), (2, none)], "too_many_slots"),
    ]
    for (jobs, code) in cases {
      refused = gang(10, jobs, fill_to_run: 1000).save(staff.planner)
      expect refused.status() == 422 and refused.text_at("code") == code
      expect refused.body == gang(10, jobs).save(staff.planner).body
    }
  })
}

test "filling doesn't make room by changing slots that the planner gave" {
  with_shop(staff => {
    _ = staff.add_jobs([300, 300, 100], 0)
    added = gang(4, [(1, 3)], fill_to_run: 1000).save(staff.planner)
    expect job_ids(added) == [1, 3] and per_job(added, "slots") == [3, 1]
  })
}

test "a job that a new plan takes off isn't put back" {
  with_shop(staff => {
    staff.add_mixed_jobs()
    _ = gang(8, all_open([1]), spoilage: 5, fill_to_run: 527).save(staff.planner)
    changed = regang(1, 1, all_open([1]), spoilage: 5, fill_to_run: 527).save(staff.planner)
    expect changed.status() == 200
    expect changed.int_at("version") == 2 and changed.int_at("run_length") == 176
    expect job_ids(changed) == [1, 4]
    expect per_job(changed, "slots") == [6, 2] and per_job(changed, "copies") == [1002, 334]
    expect staff.waiting_ids() == [2, 3, 5, 6, 7]
  })
}

// ## Where filling stops

// Enters this many orders for customer 1, with the usual paper and inks. None fits a short run.
fn add_backlog(count: Int) { shop.insert_jobs(List.filled(count, 1_000_000)) }

// The jobs, their slots, the run length and `fill_cut_short`, if the reply has that.
fn summary(reply: Reply) -> (List<Int>, List<Int>, Int, Text?) {
  cut_short = if reply.contains("fill_cut_short") {
    some(reply.json_at("fill_cut_short"))
  } else {
    none
  }

  (job_ids(reply), per_job(reply, "slots"), reply.int_at("run_length"), cut_short)
}

test "a reply says whether filling stopped before the last waiting job" {
  with_shop(staff => {
    planner = staff.planner
    customer = shop.add_customer(staff.sales, 0)
    add_backlog(1999)
    a = shop.order(staff.sales, customer, 100).int_at("id")
    _ = shop.order(staff.sales, customer, 100, paper_id: 2)
    expect summary(gang(4, [], fill_to_run: 500).preview(planner)) == ([a], [4], 25, "false")

    b = shop.order(staff.sales, customer, 100).int_at("id")
    expect summary(gang(4, [], fill_to_run: 500).preview(planner)) == ([a], [4], 25, "true")
    expect summary(gang(4, all_open([a]), fill_to_run: 500).preview(planner))
      == ([a, b], [2, 2], 50, "false")
    expect summary(gang(4, all_open([a])).preview(planner)) == ([a], [4], 25, none)

    saved = gang(4, [], fill_to_run: 500).save(planner)
    expect saved.status() == 201 and summary(saved) == ([a], [4], 25, "true")
    expect summary(planner.get("/sheets/1")) == ([a], [4], 25, none)
    expect summary(regang(1, 1, [], fill_to_run: 500).save(planner)) == ([b], [4], 25, "false")
  })
}

test "every way to fill either tries the last waiting job, or says that it was cut short" {
  set_time_limit(120s)
  counted = each(1, 2000, 2001, 2002)
  is_new = each(true, false)
  with_shop(staff => {
    // None of these counts. Job 1 will be listed, 2 is on the sheet that's replanned, and 3 on
    // another.
    _ = staff.add_jobs([100, 100, 100], 0)
    _ = (gang(4, [(2, 1)]).save(staff.planner), gang(4, [(3, 1)]).save(staff.planner))
    _ = (
      shop.order(staff.sales, 1, 100, paper_id: 2),
      shop.order(staff.sales, 1, 100, ink_ids: [1]),
    )

    add_backlog(counted - 1)
    last = shop.order(staff.sales, 1, 100).int_at("id")
    cut_short: Text = "{counted > 2000}"

    // It's the same if the listed job leaves no room, or alone needs a longer run.
    for (slots, fill_to_run) in [(4, 100), (1, 99)] {
      full = gang(4, [(1, slots)], fill_to_run: fill_to_run).preview(staff.planner)
      expect job_ids(full) == [1] and full.json_at("fill_cut_short") == cut_short
    }

    request = if is_new {
      gang(4, [(1, 1)], fill_to_run: 100)
    } else {
      regang(1, 1, [(1, 1)], fill_to_run: 100)
    }

    for reply in [request.preview(staff.planner), request.save(staff.planner)] {
      expect reply.json_at("fill_cut_short") == cut_short
      expect job_ids(reply) == if counted > 2000 { [1] } else { [1, last] }
    }
  })
}
