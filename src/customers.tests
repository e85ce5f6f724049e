import keys
import server/scenarios
import ./shop { gang, hire, with_server, with_shop }

with scenarios
with Keys, keys.KeyChecks = shop.secrets()

test "sales staff enter a customer, and change their limit" {
  with_server(() => {
    ann = hire("ann", "sales")
    id = shop.add_customer(ann, 50)
    expect ann.patch("/customers/{id}", `{"overrun_limit":0}`).status() == 200

    changed = `{"id":1,"name":"Acme","overrun_limit":0}`
    expect ann.get("/customers/{id}").body == changed
    expect ann.get("/customers").json_at("items.0") == changed
    expect ann.patch("/customers/9", `{"overrun_limit":0}`).status() == 404
  })
}

test "a limit is required, and can't be negative" {
  with_server(() => {
    ann = hire("ann", "sales")
    expect ann.post("/customers", `{"name":"Acme"}`).text_at("field") == "overrun_limit"
    expect ann.post("/customers", `{"name":"Acme","overrun_limit":-1}`).status() == 400
    expect ann.patch("/customers/{shop.add_customer(ann, 5)}", `{"overrun_limit":-1}`).status()
      == 400
  })
}

test "other roles can read a limit, but not set one" {
  with_server(() => {
    id = shop.add_customer(hire("ann", "sales"), 50)
    other = hire("pat", each("planner", "admin"))
    expect other.post("/customers", `{"name":"Acme","overrun_limit":1}`).status() == 403
    expect other.patch("/customers/{id}", `{"overrun_limit":999}`).status() == 403
    expect other.get("/customers/{id}").int_at("overrun_limit") == 50
  })
}

test "a limit can't go below what a sheet will overrun, until that's printed" {
  with_shop(staff => {
    (small, large) = (staff.add_job(100, 50), staff.add_job(130, 0))
    _ = gang(2, [(small, 1), (large, 1)]).save(staff.planner)

    refused = staff.sales.patch("/customers/1", `{"overrun_limit":29}`)
    expect refused.text_at("code") == "over_limit" and shop.job_ids(refused) == [small]
    expect staff.sales.patch("/customers/1", `{"overrun_limit":30}`).status() == 200

    _ = shop.print(staff.planner, 1, 1)
    expect staff.sales.patch("/customers/1", `{"overrun_limit":0}`).status() == 200
  })
}

test "a change that's refused for its limit doesn't save its name either" {
  with_shop(staff => {
    job = staff.add_job(1000, 50)
    _ = gang(4, [(job, 2)], spoilage: 5).save(staff.planner)
    expect shop.correct(staff.sales, job, 970).status() == 200

    refused = staff.sales.patch("/customers/1", `{"name":"Apex","overrun_limit":29}`)
    expect refused.status() == 409 and refused.text_at("code") == "over_limit"
    expect shop.job_ids(refused) == [job]
    expect staff.sales.get("/customers/1").body == `{"id":1,"name":"Acme","overrun_limit":50}`

    renamed = staff.sales.patch("/customers/1", `{"name":"Apex"}`)
    expect renamed.status() == 200 and renamed.body == `{"id":1,"name":"Apex","overrun_limit":50}`
  })
}
