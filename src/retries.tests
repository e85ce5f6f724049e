// Requests that are sent again under the same Idempotency-Key.
import keys
import server/scenarios { Reply }
import ./drawn { Action, Actions, Orders }
import ./model { Model, Request }
import ./shop {
  Shop, admin, correct, gang, hire, job_ids, order, regang, with_server, with_shop, with_token,
  works,
}

with scenarios
with Keys, keys.KeyChecks = shop.secrets()

// ## Orders

test "a retry doesn't order twice, even if a reply is lost" {
  with_shop(staff => {
    _ = shop.add_customer(staff.sales, 50)
    retrying = staff.with_key("k").sales
    _ = simulate(only: [:lost_reply], () => order(retrying, 1, 500))
    expect order(retrying, 1, 500).status() == 201
    expect staff.sales.get("/jobs").int_at("items.size") == 1
  })
}

test "a key belongs to one person and one request" {
  with_shop(staff => {
    customer = shop.add_customer(staff.sales, 0)
    ann = staff.with_key("K").sales
    bo = hire("bo", "sales").with_header("idempotency-key", "K")
    hers = order(ann, customer, 500)
    expect hers.status() == 201
    other = order(ann, customer, 600)
    expect other.status() == 409 and other.text_at("code") == "key_reused"
    his = order(bo, customer, 500)
    expect his.status() == 201 and his.int_at("id") != hers.int_at("id")

    expect staff.sales.delete("/jobs/{hers.int_at("id")}").status() == 204
    retry = order(ann, customer, 500)
    expect retry.status() == 409 and retry.text_at("code") == "already_done"
    expect staff.sales.get("/jobs").json_at("items") == "[{his.body}]"
  })
}

test "a correction's retry gets the first reply, and doesn't undo a later correction" {
  with_shop(staff => {
    _ = staff.add_jobs([1000], 50)
    retrying = staff.sales.with_header("idempotency-key", "k")
    first = correct(retrying, 1, 600)
    expect first.int_at("quantity") == 600
    expect correct(staff.sales, 1, 700).status() == 200

    again = correct(retrying, 1, 600)
    expect again.status() == 200 and again.body == first.body
    expect staff.sales.get("/jobs/1").int_at("quantity") == 700

    expect staff.sales.delete("/jobs/1").status() == 204
    expect correct(retrying, 1, 600).text_at("code") == "already_done"
  })
}

test "a correction's retry gets its first reply, even once the job's sheet is discarded" {
  with_shop(staff => {
    job = staff.add_job(1000, 50)
    _ = gang(4, [(job, 2)], spoilage: 5).save(staff.planner)
    retrying = staff.with_key("K").sales
    first = correct(retrying, job, 970)
    expect (first.status(), first.int_at("sheet_id"), first.int_at("slots")) == (200, 1, 2)

    expect staff.planner.delete("/sheets/1?version=1").status() == 204
    again = correct(retrying, job, 970)
    expect again.status() == 200 and again.body == first.body

    now = staff.sales.get("/jobs/{job}")
    expect now.int_at("quantity") == 970
    expect now.json_at("sheet_id") == "null" and now.json_at("slots") == "null"
  })
}

// ## Sheets

test "a retry of a save or a replan gets 409 once the sheet is discarded, and changes nothing" {
  with_shop(staff => {
    job = staff.add_job(1000, 0)
    saver = staff.with_key("K1").planner
    replanner = staff.with_key("K2").planner
    discarder = staff.with_key("K3").planner
    saved = gang(4, [(job, 2)], spoilage: 5).save(saver)
    expect saved.status() == 201 and saved.int_at("run_length") == 527
    replanned = regang(1, 1, [(job, 4)], spoilage: 5).save(replanner)
    expect replanned.status() == 200 and replanned.int_at("run_length") == 264
    again = gang(4, [(job, 2)], spoilage: 5).save(saver)
    expect again.status() == 201 and again.body == saved.body

    expect discarder.delete("/sheets/1?version=2").status() == 204
    for retry in [
      gang(4, [(job, 2)], spoilage: 5).save(saver),
      regang(1, 1, [(job, 4)], spoilage: 5).save(replanner),
    ] {
      expect retry.status() == 409 and retry.text_at("code") == "already_done"
    }

    expect discarder.delete("/sheets/1?version=2").status() == 204
    expect staff.planner.get("/sheets").int_at("items.size") == 0 and staff.waiting_ids() == [job]
  })
}

test "a refusal isn't kept, so its retry can succeed" {
  with_shop(staff => {
    job = staff.add_job(1000, 50)
    _ = gang(4, [(job, 2)], spoilage: 5).save(staff.planner)
    retrying = staff.with_key("K").planner
    refused = gang(4, [(job, 4)], spoilage: 5).save(retrying)
    expect refused.status() == 409 and refused.text_at("code") == "job_committed"

    expect staff.planner.delete("/sheets/1?version=1").status() == 204
    saved = gang(4, [(job, 4)], spoilage: 5).save(retrying)
    expect saved.status() == 201 and saved.int_at("run_length") == 264
  })
}

test "a preview is never replayed under an idempotency key, and leaves the key for saving" {
  with_shop(staff => {
    planner = staff.planner.with_header("idempotency-key", "k")
    expect job_ids(gang(4, [], fill_to_run: 100).preview(planner)).is_empty()

    _ = staff.add_jobs([100], 0)
    expect job_ids(gang(4, [], fill_to_run: 100).preview(planner)) == [1]
    expect gang(4, [], fill_to_run: 100).save(planner).status() == 201
  })
}

// ## Tokens

test "each try at issuing a token issues another, and ends the last" {
  with_server(() => {
    id = shop.add_account("pat", "planner")
    retrying = admin().with_header("idempotency-key", "K")
    replies = List.filled_by(2, _ => retrying.post("/accounts/{id}/token", ""))
    expect replies.map(reply => reply.status()) == [201, 201]
    expect replies.map(reply => works(with_token("pat", reply.text_at("token")))) == [false, true]
  })
}

test "a retry under an account's new token isn't done twice" {
  with_server(() => {
    acme = `{"name":"Acme","overrun_limit":5}`
    first = hire("ann", "sales").with_header("idempotency-key", "k").post("/customers", acme)
    renewed = shop.issue_token(admin(), 2)
    expect renewed.with_header("idempotency-key", "k").post("/customers", acme).body == first.body
    expect renewed.get("/customers").int_at("items.size") == 1
  })
}

// ## Any change, against the plain model

// A change that succeeded, with the clients who sent it under a key of its own.
data Done { staff: Shop, request: Request, reply: Reply }

// Whether the sheet or the job that the reply was about has since been discarded or canceled.
fn Done.is_gone(self, plain: Model) -> Bool {
  if @request is :correct(job_id, _) { return not plain.orders.has(job_id) }
  model.answer_in(@reply).sheet is some(sheet) and not plain.gangs.any(gang => gang.id == sheet.id)
}

test "a retry gets its first reply until what that shows is gone, and never changes anything" (
  orders: Orders,
  actions: Actions,
) {
  set_time_limit(120s)
  with_shop(staff => {
    var plain = model.set_up(staff, [12, 12], orders.all())
    var done = List<Done>()

    // Drawn requests are often refused, so every run fills a sheet, and ends by discarding one.
    first: List<Action> = [:fill(none, 30, like: 0), :correct(0, none, is_renamed: true)]
    for at, action in first + actions + [:refill(0, none, 30), :discard(0)] {
      (keyed, request) = (staff.with_key("key {at}"), action.request(orders, plain))
      reply = model.send(keyed, request)
      expect model.answer_in(reply) == plain.answer(request, model.answer_in(reply))
      if reply.status() < 300 { done.push(Done { staff: keyed, request, reply }) }
    }

    for earlier in done {
      retry = model.send(earlier.staff, earlier.request)
      if earlier.is_gone(plain) {
        expect retry.status() == 409 and retry.text_at("code") == "already_done"
      } else {
        expect (retry.status(), retry.body) == (earlier.reply.status(), earlier.reply.body)
      }
    }

    expect model.look_at(staff) == plain.view()
  })
}
