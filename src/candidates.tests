import keys
import server/scenarios
import ./shop { Shop, gang, job_ids, order, regang, with_shop }

with scenarios
with Keys, keys.KeyChecks = shop.secrets()

test "the candidates are any customer's waiting jobs that match and that a run suits" {
  with_shop(staff => {
    (placed, elsewhere, fitting) =
      (staff.add_job(100, 100), staff.add_job(100, 0), staff.add_job(302, 1))
    _ = staff.add_job(99, 0)    // The sheet's run would overrun this one.
    _ = staff.add_job(1001, 9)  // This one needs six slots.
    _ = order(staff.sales, 1, 100, paper_id: 2)
    _ = order(staff.sales, 1, 100, ink_ids: [1])
    _ = gang(6, [(placed, 1)]).save(staff.planner)
    _ = gang(1, [(elsewhere, 1)]).save(staff.planner)

    offered = staff.planner.get("/sheets/1/candidates")
    expect job_ids(offered, "items") == [fitting]
    expect offered.json_at("items.0.options")
      == `[{"slots":2,"run_length":151},{"slots":3,"run_length":101}]`
    expect regang(1, 1, [(placed, 1), (fitting, 3)]).save(staff.planner).int_at("run_length") == 101
  })
}

test "a full sheet has no candidates, and a printed one can't be asked" {
  with_shop(staff => {
    _ = gang(1, [(staff.add_job(100, 0), 1)]).save(staff.planner)
    _ = staff.add_job(100, 0)
    expect staff.planner.get("/sheets/1/candidates").body == `{"items":[]}`
    expect staff.sales.get("/sheets/1/candidates").status() == 403
    expect staff.planner.get("/sheets/2/candidates").status() == 404

    _ = shop.print(staff.planner, 1, 1)
    expect staff.planner.get("/sheets/1/candidates").text_at("code") == "sheet_printed"
  })
}

// Sheet 1 has job 1 and an empty slot. Jobs 2 to `last` are waiting, but only some fit there.
fn add_backlog(staff: Shop, last: Int, fitting: [Int]) {
  _ = gang(2, [(staff.add_job(100, 0), 1)]).save(staff.planner)
  shop.insert_jobs(List.filled_by(last - 1, at => if fitting.has(at + 2) { 100 } else { 7 }))
}

test "pages of candidates are full, though hundreds of jobs between them don't fit" {
  with_shop(staff => {
    add_backlog(staff, last: 1600, fitting: [501, 502, 1200])
    first = staff.planner.get("/sheets/1/candidates?limit=2")
    expect job_ids(first, "items") == [501, 502]
    second = staff.planner.get("/sheets/1/candidates?limit=1&after={first.text_at("next")}")
    expect job_ids(second, "items") == [1200] and not second.body.contains("next")
  })
}

test "the pages have every candidate once, and none looks at over 2,000 jobs" {
  with_shop(staff => {
    // Job 2001 is the last that the first page can reach.
    choices: List<List<Int>> = [[], [2001], [2002], [2000, 2001, 2002], [2, 4001]]
    (fitting, last, limit) = (each(choices), each(4001, 4002), each(1, 100))
    add_backlog(staff, last, fitting)

    var found = List<Int>(), after = 1
    loop {
      page = staff.planner.get("/sheets/1/candidates?limit={limit}&after={after}")
      expect page.int_at("items.size") <= limit
      found += job_ids(page, "items")
      if not page.body.contains("next") { break }

      next = page.text_at("next").to_int() else panic("it's a job's id")
      expect after < next <= after + 2000
      expect page.int_at("items.size") == limit or next == after + 2000
      after = next
    }

    expect found == fitting and after < last <= after + 2000
  })
}

test "an empty sheet offers a job each number of slots that doesn't overrun it" {
  with_shop(staff => {
    empty = gang(4, [], spoilage: 5).save(staff.planner)
    expect empty.int_at("run_length") == 0 and empty.int_at("empty_slots") == 4

    // Three slots would make 1,002 copies.
    job = staff.add_job(1000, 0)
    offered = staff.planner.get("/sheets/1/candidates")
    expect job_ids(offered, "items") == [job]
    expect offered.json_at("items.0.options")
      == `[{"slots":1,"run_length":1053},{"slots":2,"run_length":527},{"slots":4,"run_length":264}]`
  })
}
