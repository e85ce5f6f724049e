// model.tests also previews each plan that it follows, and compares that with saving it.
import keys
import server/scenarios
import ./shop { all_open, expect_preview_of, gang, job_ids, regang, with_shop }

with scenarios
with Keys, keys.KeyChecks = shop.secrets()

test "a preview of a new sheet shows what saving would, and saves nothing" {
  with_shop(staff => {
    staff.add_mixed_jobs()
    shown = gang(8, all_open([1]), spoilage: 5, fill_to_run: 527).preview(staff.planner)
    expect shown.int_at("run_length") == 527 and job_ids(shown) == [1, 3, 5, 6]
    expect staff.planner.get("/sheets").int_at("items.size") == 0
    expect staff.waiting_ids() == [1, 2, 3, 4, 5, 6, 7]

    saved = gang(8, all_open([1]), spoilage: 5, fill_to_run: 527).save(staff.planner)
    expect saved.int_at("id") == 1  // The preview didn't even use up an id.
    expect_preview_of(saved, shown)
  })
}

test "a preview of a new plan leaves the sheet as it is, and is refused as saving would be" {
  with_shop(staff => {
    staff.add_mixed_jobs()
    listed = all_open([1])
    before = gang(8, listed, spoilage: 5, fill_to_run: 527).save(staff.planner)
    shown = regang(1, 1, listed, spoilage: 5, fill_to_run: 527).preview(staff.planner)
    expect shown.status() == 200 and shown.int_at("run_length") == 176 and job_ids(shown) == [1, 4]
    expect staff.planner.get("/sheets/1").body == before.body.replace(`,"fill_cut_short":false`, "")

    stale = regang(1, 2, listed, spoilage: 5, fill_to_run: 527).preview(staff.planner)
    expect stale.status() == 409 and stale.text_at("code") == "stale_version"
    expect regang(9, 1, listed).preview(staff.planner).status() == 404

    _ = shop.print(staff.planner, 1, 1)
    printed = regang(1, each(1, 2), listed, spoilage: 5, fill_to_run: 527).preview(staff.planner)
    expect printed.status() == 409 and printed.text_at("code") == "sheet_printed"
  })
}

test "only planners may preview" {
  with_shop(staff => {
    _ = gang(8, []).save(staff.planner)
    for other in [staff.sales, shop.admin()] {
      expect gang(8, []).preview(other).status() == 403
      expect regang(1, 1, []).preview(other).status() == 403
    }
  })
}

test "a preview of a malformed sheet gets the 400 that saving does" {
  with_shop(staff => {
    _ = staff.add_jobs([100], 0)
    cases: List<(Int, List<Int>, Int, Int, Int)> = [
      (0, [1], 1, 1, 5),
      (4, [1, 1], 1, 1, 5),
      (4, [9], 1, 1, 5),
      (4, [9], 9, 1, 5),
      (4, [9], 1, 9, 5),
      (4, [1], 1, 1, 0),
    ]
    for (slots, ids, paper_id, ink_id, fill_to_run) in cases {
      setup = shop.Setup { paper_id, ink_ids: [ink_id, 2] }
      request = gang(slots, all_open(ids), fill_to_run: fill_to_run, setup: setup)
      (shown, saved) = (request.preview(staff.planner), request.save(staff.planner))
      expect saved.status() == 400
      expect_preview_of(saved, shown)
    }
  })
}

test "spoilage may have two decimals, but not three" {
  with_shop(staff => {
    job = staff.add_job(1000, 0)
    shown = gang(4, [(job, 2)], spoilage: 2.25).preview(staff.planner)
    expect shown.int_at("run_length") == 512

    sheet = `"paper_id":1,"ink_ids":[1,2],"slots":4,"jobs":[{"job_id":1,"slots":2}]`
    refused = staff.planner.post("/sheets/preview", "\{{sheet},\"spoilage_percent\":2.255}")
    expect refused.status() == 400 and refused.text_at("field") == "spoilage_percent"
  })
}
