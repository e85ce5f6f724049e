// Helpers for the tests that run the real server beside an empty database, on a simulated network
// and clock.
import json
import keys { FakeKeys }
import server/db { Schema }
import server/scenarios { Reply, TestClient, as_user }
import server/test_db
import ./database
import ./main

const admin_token: Str = "the admin's token for tests"

// The test database accepts any client, so its password is empty.
pub fn secrets() -> FakeKeys {
  FakeKeys.with_keys([("DATABASE_URL", "".bytes), ("ADMIN_TOKEN", admin_token.bytes)])
}

pub fn with_server(scene: fn()) { test_db.run(main.main, database.Migrations.steps, scene) }

pub fn with_token(name: Str, token: Str) -> TestClient {
  as_user(name).with_header("authorization", "Bearer {token}")
}

pub fn admin() -> TestClient { with_token("admin", admin_token) }

pub fn hire(name: Str, role: Str) -> TestClient {
  id = admin()
    .post("/accounts", json.object().put("name", name).put("role", role).finish())
    .int_at("id")
  with_token(name, admin().post("/accounts/{id}/token", "").text_at("token"))
}

pub fn add_customer(sales: TestClient, overrun_limit: Int) -> Int {
  body = json.object().put("name", "Acme").put("overrun_limit", overrun_limit).finish()
  sales.post("/customers", body).int_at("id")
}

// Adds papers 1 and 2, and inks 1 to 3.
pub fn stock_catalog() {
  for paper in ["Silk", "Kraft"] {
    _ = admin().post("/papers", json.object().put("name", paper).finish())
  }

  for ink in ["Black", "Red", "Gold"] {
    _ = admin().post("/inks", json.object().put("name", ink).finish())
  }
}

pub fn order(
  sales: TestClient,
  customer_id: Int,
  quantity: Int,
  paper_id: Int = 1,
  ink_ids: [Int] = [1, 2],
) -> Reply {
  body = json.object()
    .put("customer_id", customer_id)
    .put("title", "Cards")
    .put("quantity", quantity)
    .put("paper_id", paper_id)
    .put("ink_ids", ink_ids)
  sales.post("/jobs", body.finish())
}
