// These find each route by themselves, including any that's added later.
import keys
import server/access_test { Customer }
import server/request_search
import server/scenarios
import server/test_db
import ./shop { admin, gang, hire, order }

with scenarios
with Keys, keys.KeyChecks = shop.secrets()

fn with_catalog(scene: fn()) {
  shop.with_server(() => {
    shop.stock_catalog()
    scene()
  })
}

fn set_up_team(name: Str) -> Customer {
  (boss, sales, planner) = (
    hire("{name} admin", "admin"),
    hire("{name} sales", "sales"),
    hire("{name} planner", "planner"),
  )
  customer_id = shop.add_customer(sales, 20)
  jobs = List.filled_by(4, _ => order(sales, customer_id, 100).int_at("id"))
  _ = gang(4, [(jobs[0], 1), (jobs[1], none)], fill_to_run: 100).preview(planner)

  // These runs are longer than `fill_to_run`, so the other jobs are left waiting.
  printed = gang(4, [(jobs[0], 1)], fill_to_run: 99).save(planner).int_at("id")
  _ = shop.print(planner, printed, 1)
  open = gang(4, []).save(planner).int_at("id")
  _ = shop.regang(open, 1, [(jobs[1], 1)], fill_to_run: 100).preview(planner)
  _ = shop.regang(open, 1, [(jobs[1], 1)], spoilage: 5, fill_to_run: 99).save(planner)
  _ = shop.correct(sales, jobs[1], 90)
  _ = planner.get("/sheets/{open}/candidates")
  _ = planner.delete("/sheets/{gang(4, [(jobs[2], 1)]).save(planner).int_at("id")}?version=1")

  Customer {
    people: [boss, sales, planner],
    refused: [
      (sales, "POST PUT PATCH DELETE /* except /customers/* /jobs/*"),
      (planner, "POST PUT PATCH DELETE /* except /sheets/*"),
      (boss, "POST PUT PATCH DELETE /* except /accounts/* /papers /inks"),
      (sales, "GET /accounts"),
      (planner, "GET /accounts"),
    ],
    never_changes: [
      ([planner], "select id, title, quantity from job order by id"),
      ([sales], "select id, sheet_id, slots from job where sheet_id is not null order by id"),
      ([sales], "select * from sheet order by id"),
    ],
  }
}

test "each route needs a token, and each role only makes its own changes" {
  set_time_limit(5m)
  access_test.run(with_catalog, set_up_team, [:shared("/*")], read_rows: test_db.rows)
}

test "no request breaks a rule of the database, or gets a 500" (seed: request_search.Seed) {
  set_time_limit(5m)
  request_search.run(with_catalog, seed, set_up_team)
}

test "a sales route can't put a job on a sheet, or take it off" {
  shop.with_shop(staff => {
    (placed, waiting) = (staff.add_job(100, 0), staff.add_job(100, 0))
    _ = gang(2, [(placed, 1)]).save(staff.planner)
    jobs = jobs_to_order(Sales {})
    expect shop.write_rows(
      "update {jobs} set sheet_id = 1, slots = 1 where id = {waiting}"
    ) fails error.Error { status: 403, .. }
    expect shop.write_rows(
      "update {jobs} set sheet_id = null, slots = null where id = {placed}"
    ) fails error.Error { status: 404, .. }
  })
}
