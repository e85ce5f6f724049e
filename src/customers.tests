import keys
import server/scenarios
import ./shop { hire, with_server }

with scenarios
with Keys, keys.KeyChecks = shop.secrets()

test "sales staff enter a customer, and change their limit" {
  with_server(() => {
    ann = hire("ann", "sales")
    id = shop.add_customer(ann, 50)
    expect ann.patch("/customers/{id}", `{"overrun_limit":0}`).status() == 200

    changed = `{"id":1,"name":"Acme","overrun_limit":0}`
    expect ann.get("/customers/{id}").body == changed
    expect ann.get("/customers").json_at("items.0") == changed
    expect ann.patch("/customers/9", `{"overrun_limit":0}`).status() == 404
  })
}

test "a limit is required, and can't be negative" {
  with_server(() => {
    ann = hire("ann", "sales")
    expect ann.post("/customers", `{"name":"Acme"}`).text_at("field") == "overrun_limit"
    expect ann.post("/customers", `{"name":"Acme","overrun_limit":-1}`).status() == 400
    expect ann.patch("/customers/{shop.add_customer(ann, 5)}", `{"overrun_limit":-1}`).status()
      == 400
  })
}

test "other roles can read a limit, but not set one" {
  with_server(() => {
    id = shop.add_customer(hire("ann", "sales"), 50)
    other = hire("pat", each("planner", "admin"))
    expect other.post("/customers", `{"name":"Acme","overrun_limit":1}`).status() == 403
    expect other.patch("/customers/{id}", `{"overrun_limit":999}`).status() == 403
    expect other.get("/customers/{id}").int_at("overrun_limit") == 50
  })
}
