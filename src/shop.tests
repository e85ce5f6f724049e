// Helpers for the tests that run the real server beside an empty database, on a simulated network
// and clock.
import json
import keys { FakeKeys }
import net
import shlex
import sql
import tasks
import server/db { Db }
import server/scenarios {
  HostProcess, Reply, TestClient, anonymous, as_user, becomes_true, fill_in_path, served_routes,
  start_command,
}
import server/test_db
import ./database
import ./main

// ## The server

pub const admin_token: Str = "the admin's token for tests"

// The test database accepts any client, so its password is empty.
pub fn secrets() -> FakeKeys { FakeKeys.with_keys([("DATABASE_URL", "".bytes)]) }

pub fn with_server(scene: fn()) {
  test_db.run(main.main, database.Migrations.steps, settings: ["ADMIN_TOKEN={admin_token}"], scene)
}

pub fn restart_with(value: Str) { scenarios.start(["ADMIN_TOKEN={value}"]) }

pub fn with_token(name: Str, token: Str) -> TestClient {
  as_user(name).with_header("authorization", "Bearer {token}")
}

pub fn admin() -> TestClient { with_token("admin", admin_token) }

// Clients call the first port unless they're given the second.
pub const first_port = 8090
pub const second_port = 9000

// Starts a copy of the server that can be stopped by itself, where `scenarios.start` stops them
// all.
pub fn start_copy(port: net.Port, value: Str) -> HostProcess {
  process = start_command("PORT={port} ADMIN_TOKEN={shlex.quote(value)}")
  expect becomes_true(10s, () => anonymous().with_port(port).get("/healthz").end is :status(200))
  process
}

pub fn stop_copy(process: HostProcess) {
  process.signal(:term)
  expect process.wait_for_exit(1m) == 0
}

// Sends one or two statements straight to the scene's database, in one transaction. That fails with
// 404 unless each changes a row.
pub fn write_rows(statement: sql.Statement, then: sql.Statement? = none) {
  with db.Pool = db.new_pool(), Db = test_db.of_scene() {
    db.transaction(tx => {
      tx.must_change(statement)
      if then is some(second) { tx.must_change(second) }
    })
  }
}

// The same, but returns the rule that they break, or "saved".
pub fn refusal_of(statement: sql.Statement, then: sql.Statement? = none) -> Text {
  write_rows(statement, then) catch e {
    return match e.cause {
      :constraint(name) | :foreign_key(name) => name
      else => "{e.detail()}"
    }
  }

  "saved"
}

// ## Staff

pub fn add_account(name: Str, role: Str) -> Int {
  admin().post("/accounts", json.object().put("name", name).put("role", role).finish()).int_at("id")
}

pub fn hire(name: Str, role: Str) -> TestClient { hire_under(admin(), name, role) }

// ADMIN_TOKEN adds the account, and `issuer` asks for its token.
pub fn hire_under(issuer: TestClient, name: Str, role: Str) -> TestClient {
  id = add_account(name, role)
  with_token(name, issuer.post("/accounts/{id}/token", "").text_at("token"))
}

pub fn issue_token(issuer: TestClient, account_id: Int) -> TestClient {
  reply = issuer.post("/accounts/{account_id}/token", "")
  expect reply.status() == 201
  with_token("account {account_id}", reply.text_at("token"))
}

// Whether the client's token works. If it doesn't, it has to have ended.
pub fn works(client: TestClient) -> Bool {
  status = client.get("/papers").status()
  expect status is 200 | 401
  status == 200
}

// Calls every route that needs a token, all at once, with nothing that it could act on.
pub fn call_each_route(client: TestClient) -> List<(Text, Int)> {
  routes = served_routes().filter(route => route.1 != "/healthz")
  tasks.map_index(routes.size, at => {
    (method, pattern) = routes[at]
    ("{method} {pattern}", client.call(method, fill_in_path(pattern, ["99"])[0], `{}`).status())
  })
}

// ## Papers and inks

// Adds papers 1 and 2, and inks 1 to 3.
pub fn stock_catalog() {
  for paper in ["Silk", "Kraft"] {
    _ = admin().post("/papers", json.object().put("name", paper).finish())
  }

  for ink in ["Black", "Red", "Gold"] {
    _ = admin().post("/inks", json.object().put("name", ink).finish())
  }
}

// Whether the name was added. If it wasn't, it has to have been taken.
pub fn adds_name(client: TestClient, path: Str, name: Str) -> Bool {
  reply = client.post(path, json.object().put("name", name).finish())
  if reply.status() == 201 {
    expect reply.text_at("name") == name
    return true
  }

  expect reply.status() == 409 and reply.text_at("code") == "name_taken"
  false
}

pub fn listed_names(path: Str) -> List<Text> {
  page = admin().get(path)
  List.filled_by(page.int_at("items.size"), at => page.text_at("items.{at}.name"))
}

// ## Orders

pub fn add_customer(sales: TestClient, overrun_limit: Int) -> Int {
  body = json.object().put("name", "Acme").put("overrun_limit", overrun_limit).finish()
  sales.post("/customers", body).int_at("id")
}

pub fn order(
  sales: TestClient,
  customer_id: Int,
  quantity: Int,
  paper_id: Int = 1,
  ink_ids: [Int] = [1, 2],
) -> Reply {
  body = json.object()
    .put("customer_id", customer_id)
    .put("title", "Cards")
    .put("quantity", quantity)
    .put("paper_id", paper_id)
    .put("ink_ids", ink_ids)
  sales.post("/jobs", body.finish())
}

// Puts these orders straight in the database, in turn, for tests that need thousands. They're for
// customer 1, with `order`'s usual paper and inks.
pub fn insert_jobs(quantities: [Int]) {
  if quantities.is_empty() { return }
  write_rows("""
    insert into job (customer_id, title, quantity, paper_id, ink_ids)
    select 1, 'Flyers', quantity, 1, array[1, 2]
    from unnest({quantities}::int8[]) with ordinality as given (quantity, n) order by n
    """)
}

pub fn correct(sales: TestClient, job_id: Int, quantity: Int) -> Reply {
  sales.patch("/jobs/{job_id}", json.object().put("quantity", quantity).finish())
}

pub data Shop { sales: TestClient, planner: TestClient }

pub fn with_shop(scene: fn(Shop)) {
  with_server(() => {
    stock_catalog()
    scene(Shop { sales: hire("ann", "sales"), planner: hire("pat", "planner") })
  })
}

pub fn Shop.with_key(self, key: Str) -> Shop {
  Shop {
    sales: @sales.with_header("idempotency-key", key),
    planner: @planner.with_header("idempotency-key", key),
  }
}

// Adds these orders for one new customer, and returns their ids. In a new shop, those count from 1.
pub fn Shop.add_jobs(self, quantities: [Int], overrun_limit: Int) -> List<Int> {
  customer_id = add_customer(@sales, overrun_limit)
  quantities.map(quantity => order(@sales, customer_id, quantity).int_at("id"))
}

// The same, for one order.
pub fn Shop.add_job(self, quantity: Int, overrun_limit: Int) -> Int {
  @add_jobs([quantity], overrun_limit)[0]
}

// Jobs 1 to 6, of which only some can share a sheet of 8 slots, and job 7 on another paper.
pub fn Shop.add_mixed_jobs(self) {
  _ = @add_jobs([1000, 5000, 500, 300, 1500, 480], 50)
  _ = order(@sales, 1, 500, paper_id: 2)
}

// ## Plans

pub type Percent = Decimal(2)
data Share is json.Json { job_id: Int, slots: Int? }

// `jobs` has each job's id, and how many slots it gets unless it's open.
fn plan_of(jobs: [(Int, Int?)], spoilage: Percent, fill_to_run: Int?) -> json.Writer {
  plan = json.object()
    .put("spoilage_percent", spoilage)
    .put("jobs", jobs.map(((job_id, slots)) => Share { job_id, slots }))
  if fill_to_run is some(run) { plan.put("fill_to_run", run) } else { plan }
}

pub fn all_open(ids: [Int]) -> List<(Int, Int?)> { ids.map(id => (id, none)) }

// The inks are as they're sent: in any order, and perhaps with repeats. By default, these are
// `order`'s usual paper and inks, with the inks the other way round.
pub data Setup { paper_id: Int = 1, ink_ids: List<Int> = [2, 1] }

// A plan that hasn't been sent yet. `sheet_id` is none if it's for a new sheet.
pub type PlanRequest { sheet_id: Int?, body: Text }

// A plan for a new sheet.
pub fn gang(
  slots: Int,
  jobs: [(Int, Int?)],
  spoilage: Percent = 0,
  fill_to_run: Int? = none,
  setup: Setup = Setup {},
) -> PlanRequest {
  body = plan_of(jobs, spoilage, fill_to_run)
    .put("paper_id", setup.paper_id)
    .put("ink_ids", setup.ink_ids)
    .put("slots", slots)
  PlanRequest { sheet_id: none, body: body.finish() }
}

// A new plan for an existing sheet.
pub fn regang(
  sheet_id: Int,
  version: Int,
  jobs: [(Int, Int?)],
  spoilage: Percent = 0,
  fill_to_run: Int? = none,
) -> PlanRequest {
  body = plan_of(jobs, spoilage, fill_to_run).put("version", version)
  PlanRequest { sheet_id, body: body.finish() }
}

pub fn PlanRequest.save(self, planner: TestClient) -> Reply {
  id = @sheet_id else return planner.post("/sheets", @body)
  planner.put("/sheets/{id}/plan", @body)
}

pub fn PlanRequest.preview(self, planner: TestClient) -> Reply {
  id = @sheet_id else return planner.post("/sheets/preview", @body)
  planner.post("/sheets/{id}/preview", @body)
}

pub fn print(planner: TestClient, sheet_id: Int, version: Int) -> Reply {
  planner.post("/sheets/{sheet_id}/print", json.object().put("version", version).finish())
}

// ## Reading replies

// One number for each job in a reply's list, which is `items` in a page.
pub fn per_job(reply: Reply, field: Str, list: Str = "jobs") -> List<Int> {
  List.filled_by(reply.int_at("{list}.size"), at => reply.int_at("{list}.{at}.{field}"))
}

pub fn job_ids(reply: Reply, list: Str = "jobs") -> List<Int> { per_job(reply, "job_id", list) }

// The ids in a page of GET /jobs.
pub fn listed_ids(page: Reply) -> List<Int> { per_job(page, "id", "items") }

pub fn Shop.waiting_ids(self) -> List<Int> { listed_ids(@planner.get("/jobs?waiting=true")) }

// A preview has the refusal that saving has, or the same sheet without its first three fields.
pub fn expect_preview_of(saved: Reply, preview: Reply) {
  if saved.status() >= 400 {
    expect (preview.status(), preview.body) == (saved.status(), saved.body)
    return
  }

  (id, version) = (saved.int_at("id"), saved.int_at("version"))
  expect preview.status() == 200
  expect saved.body
    == "\{\"id\":{id},\"version\":{version},\"is_printed\":false,{preview.body[1..]}"
}
