// Requests that are sent again under the same Idempotency-Key.
import keys
import server/scenarios
import ./shop { admin, correct, gang, hire, order, with_server, with_shop, with_token, works }

with scenarios
with Keys, keys.KeyChecks = shop.secrets()

// ## Orders

test "a key belongs to one person and one request" {
  with_shop(staff => {
    customer = shop.add_customer(staff.sales, 0)
    ann = staff.with_key("K").sales
    bo = hire("bo", "sales").with_header("idempotency-key", "K")
    hers = order(ann, customer, 500)
    expect hers.status() == 201
    other = order(ann, customer, 600)
    expect other.status() == 409 and other.text_at("code") == "key_reused"
    his = order(bo, customer, 500)
    expect his.status() == 201 and his.int_at("id") != hers.int_at("id")

    expect staff.sales.delete("/jobs/{hers.int_at("id")}").status() == 204
    retry = order(ann, customer, 500)
    expect retry.status() == 409 and retry.text_at("code") == "already_done"
    expect staff.sales.get("/jobs").json_at("items") == "[{his.body}]"
  })
}

test "a correction's retry gets its first reply, even once the job's sheet is discarded" {
  with_shop(staff => {
    job = staff.add_job(1000, 50)
    _ = gang(4, [(job, 2)], spoilage: 5).save(staff.planner)
    retrying = staff.with_key("K").sales
    first = correct(retrying, job, 970)
    expect (first.status(), first.int_at("sheet_id"), first.int_at("slots")) == (200, 1, 2)

    expect staff.planner.delete("/sheets/1?version=1").status() == 204
    again = correct(retrying, job, 970)
    expect again.status() == 200 and again.body == first.body

    now = staff.sales.get("/jobs/{job}")
    expect now.int_at("quantity") == 970
    expect now.json_at("sheet_id") == "null" and now.json_at("slots") == "null"
  })
}

// ## Sheets

test "a refusal isn't kept, so its retry can succeed" {
  with_shop(staff => {
    job = staff.add_job(1000, 50)
    _ = gang(4, [(job, 2)], spoilage: 5).save(staff.planner)
    retrying = staff.with_key("K").planner
    refused = gang(4, [(job, 4)], spoilage: 5).save(retrying)
    expect refused.status() == 409 and refused.text_at("code") == "job_committed"

    expect staff.planner.delete("/sheets/1?version=1").status() == 204
    saved = gang(4, [(job, 4)], spoilage: 5).save(retrying)
    expect saved.status() == 201 and saved.int_at("run_length") == 264
  })
}

// ## Tokens

test "each try at issuing a token issues another, and ends the last" {
  with_server(() => {
    id = shop.add_account("pat", "planner")
    retrying = admin().with_header("idempotency-key", "K")
    replies = List.filled_by(2, _ => retrying.post("/accounts/{id}/token", ""))
    expect replies.map(reply => reply.status()) == [201, 201]
    expect replies.map(reply => works(with_token("pat", reply.text_at("token")))) == [false, true]
  })
}

test "a retry under an account's new token isn't done twice" {
  with_server(() => {
    acme = `{"name":"Acme","overrun_limit":5}`
    first = hire("ann", "sales").with_header("idempotency-key", "k").post("/customers", acme)
    renewed = shop.issue_token(admin(), 2)
    expect renewed.with_header("idempotency-key", "k").post("/customers", acme).body == first.body
    expect renewed.get("/customers").int_at("items.size") == 1
  })
}
