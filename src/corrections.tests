import json
import keys
import server/scenarios { anonymous }
import ./shop { Shop, correct, gang, job_ids, per_job, regang, with_shop }

with scenarios
with Keys, keys.KeyChecks = shop.secrets()

// ## Waiting jobs

test "a correction changes just the fields that it gives" {
  with_shop(staff => {
    _ = staff.add_jobs([1000], 50)
    entered = staff.sales.get("/jobs/1").body
    more = entered.replace("1000", "1500")
    renamed = more.replace("Cards", "Business cards")
    steps = [(`{"quantity":1500}`, more), (`{"title":"Business cards"}`, renamed), (`{}`, renamed)]
    for (body, shown) in steps {
      reply = staff.sales.patch("/jobs/1", body)
      expect reply.status() == 200 and reply.body == shown
      expect staff.sales.get("/jobs/1").body == shown
    }

    expect staff.sales.get("/jobs").int_at("items.size") == 1
  })
}

fn titled(title: Str) -> Text {
  json.object().put("quantity", 600).put("title", title).finish()
}

test "a correction has the limits of a new order, and takes no null or other field" {
  with_shop(staff => {
    _ = staff.add_jobs([1000], 50)
    entered = staff.sales.get("/jobs/1").body
    bad: List<Text> = [
      `{"quantity":0}`,
      `{"quantity":1000000001}`,
      `{"quantity":null}`,
      `{"quantity":600,"title":null}`,
      `{"quantity":600,"paper_id":1}`,
      `{"quantity":600,"sheet_id":null}`,
      `{"quantity":600,"title":"a\u0000"}`,
      titled(""),
      titled(" "),
      titled("é".repeat(201)),
      "null",
      "[]",
    ]

    for body in bad { expect staff.sales.patch("/jobs/1", body).status() == 400 }
    expect staff.sales.get("/jobs/1").body == entered

    expect staff.sales.patch("/jobs/1", titled("é".repeat(200))).status() == 200
    for quantity in [1, 1_000_000_000] {
      expect correct(staff.sales, 1, quantity).int_at("quantity") == quantity
    }
  })
}

test "only sales staff correct an order, and it has to exist" {
  with_shop(staff => {
    _ = staff.add_jobs([1000], 50)
    expect correct(staff.planner, 1, 600).status() == 403
    expect correct(shop.admin(), 1, 600).status() == 403
    expect correct(anonymous(), 1, 600).status() == 401
    expect correct(staff.sales, 999, 600).status() == 404
    expect staff.sales.patch("/jobs/999", `{}`).status() == 404
    expect staff.sales.get("/jobs/1").int_at("quantity") == 1000
  })
}

test "a corrected order keeps its place in line for filling" {
  with_shop(staff => {
    _ = staff.add_jobs([900, 500, 500], 0)
    before = gang(2, [], fill_to_run: 500).preview(staff.planner)
    expect (job_ids(before), per_job(before, "slots"), before.int_at("run_length"))
      == ([1], [2], 450)

    expect correct(staff.sales, 1, 500).status() == 200
    after = gang(2, [], fill_to_run: 500).preview(staff.planner)
    expect (job_ids(after), per_job(after, "slots")) == ([1, 2], [1, 1])
    expect after.int_at("run_length") == 500
  })
}

test "a corrected order becomes a candidate" {
  with_shop(staff => {
    _ = staff.add_jobs([1000, 5000], 50)
    expect gang(4, [(1, 2)], spoilage: 5).save(staff.planner).int_at("run_length") == 527
    expect staff.planner.get("/sheets/1/candidates").json_at("items") == "[]"

    expect correct(staff.sales, 2, 450).status() == 200
    expect staff.planner.get("/sheets/1/candidates").json_at("items")
      == `[{"job_id":2,"quantity":450,"options":[{"slots":1,"run_length":527}]}]`
  })
}

// ## Jobs on a sheet

// Sheet 1 makes 1,000 copies of job 1 and 500 of job 2, whose limit is 50.
fn with_sheet(scene: fn(Shop)) {
  with_shop(staff => {
    _ = staff.add_jobs([1000, 460], 50)
    expect gang(4, [(1, 2), (2, 1)], spoilage: 5).save(staff.planner).int_at("run_length") == 527
    scene(staff)
  })
}

fn jobs_and_sheet(staff: Shop) -> (Text, Text) {
  (staff.sales.get("/jobs").json_at("items"), copy staff.sales.get("/sheets/1").body)
}

test "a sheet keeps its run and version, until a new plan uses the corrected quantities" {
  with_sheet(staff => {
    second = staff.sales.patch("/jobs/2", `{"quantity":480,"title":"Tags"}`)
    expect second.status() == 200 and second.text_at("title") == "Tags"
    expect (second.int_at("sheet_id"), second.int_at("slots")) == (1, 1)
    first = correct(staff.sales, 1, 980)
    expect first.status() == 200 and (first.int_at("sheet_id"), first.int_at("slots")) == (1, 2)

    kept = staff.planner.get("/sheets/1")
    expect (kept.int_at("version"), kept.int_at("run_length")) == (1, 527)
    expect (per_job(kept, "copies"), per_job(kept, "overrun")) == ([1000, 500], [20, 20])

    new = regang(1, 1, [(1, 2), (2, 1)], spoilage: 5).save(staff.planner)
    expect (new.status(), new.int_at("version"), new.int_at("run_length")) == (200, 2, 516)
    expect (per_job(new, "copies"), per_job(new, "overrun")) == ([980, 490], [0, 10])
  })
}

test "a job on a sheet can have any quantity that the run suits, and is then printed" {
  with_sheet(staff => {
    quantity = each(450, 500)
    expect correct(staff.sales, 2, quantity).status() == 200
    expect per_job(shop.print(staff.planner, 1, 1), "overrun") == [0, 500 - quantity]
  })
}

test "a quantity that the run doesn't suit is refused, until the job is taken off" {
  with_sheet(staff => {
    (quantity, code) = each((501, "run_too_short"), (449, "over_limit"))
    before = jobs_and_sheet(staff)
    body = json.object().put("quantity", quantity).put("title", "Tags").finish()
    refused = staff.sales.patch("/jobs/2", body)
    expect refused.status() == 409 and refused.text_at("code") == code and job_ids(refused) == [2]
    expect jobs_and_sheet(staff) == before

    expect regang(1, 1, [(1, 2)]).save(staff.planner).status() == 200
    expect staff.sales.patch("/jobs/2", body).status() == 200
  })
}

test "a limit can't be lowered below the overrun that a correction left" {
  with_sheet(staff => {
    expect correct(staff.sales, 1, 955).status() == 200
    refused = staff.sales.patch("/customers/1", `{"overrun_limit":44}`)
    expect refused.text_at("code") == "over_limit" and job_ids(refused) == [1]
  })
}

test "a printed job can't be changed, even in its title" {
  with_sheet(staff => {
    _ = shop.print(staff.planner, 1, 1)
    _ = staff.sales.patch("/customers/1", `{"overrun_limit":0}`)
    before = jobs_and_sheet(staff)
    for body in [`{"quantity":500}`, `{"quantity":501}`, `{"title":"Tags"}`] {
      refused = staff.sales.patch("/jobs/2", body)
      expect refused.status() == 409 and refused.text_at("code") == "sheet_printed"
    }

    for body in [`{}`, `{"quantity":460,"title":"Cards"}`] {
      same = staff.sales.patch("/jobs/2", body)
      expect same.status() == 200 and same.body == staff.sales.get("/jobs/2").body
    }

    expect jobs_and_sheet(staff) == before
  })
}
