import json
import keys
import server/scenarios { TestClient }
import ./shop { hire, listed_ids, order }

with scenarios
with Keys, keys.KeyChecks = shop.secrets()

// The scene is given someone in sales, and has customer 1.
fn with_customer(scene: fn(TestClient)) {
  shop.with_server(() => {
    shop.stock_catalog()
    ann = hire("ann", "sales")
    _ = shop.add_customer(ann, 50)
    scene(ann)
  })
}

test "an order is kept with its inks in order, each once" {
  with_customer(ann => {
    expect order(ann, 1, 500, ink_ids: [3, 1, 3]).status() == 201
    expect ann.get("/jobs/1").body
      == `{"id":1,"customer_id":1,"title":"Cards","quantity":500,"paper_id":1,"ink_ids":[1,3],`
        + `"sheet_id":null,"slots":null}`
  })
}

test "a bad order names the field at fault" {
  with_customer(ann => {
    expect order(ann, 9, 500).text_at("field") == "customer_id"
    expect order(ann, 1, 0).text_at("field") == "quantity"
    expect order(ann, 1, 500, paper_id: 9).text_at("field") == "paper_id"
    expect order(ann, 1, 500, ink_ids: [1, 9]).text_at("field") == "ink_ids"
    expect order(ann, 1, 500, ink_ids: []).text_at("field") == "ink_ids"
    expect ann.get("/jobs").int_at("items.size") == 0
  })
}

test "jobs are listed by customer, until they're canceled" {
  with_customer(ann => {
    _ = order(ann, 1, 500)
    id = order(ann, shop.add_customer(ann, 0), 200).int_at("id")
    expect ann.get("/jobs?customer_id=2").int_at("items.0.id") == id
    expect ann.delete("/jobs/{id}").status() == 204
    expect ann.delete("/jobs/{id}").status() == 404
    expect ann.get("/jobs").int_at("items.size") == 1
  })
}

test "only sales staff enter and cancel orders" {
  with_customer(ann => {
    id = order(ann, 1, 500).int_at("id")
    other = hire("pat", each("planner", "admin"))
    expect order(other, 1, 500).status() == 403
    expect other.delete("/jobs/{id}").status() == 403
  })
}

test "jobs are listed 100 at a time, oldest first, and a page's `next` outlasts its last job" {
  with_customer(ann => {
    ids = List.filled_by(101, _ => order(ann, 1, 500).int_at("id"))
    first = ann.get("/jobs")
    expect listed_ids(first) == ids[..100]
    last = ann.get("/jobs?after={first.text_at("next")}")
    expect listed_ids(last) == ids[100..] and not last.body.contains("next")

    two = ann.get("/jobs?limit=2")
    expect listed_ids(two) == ids[..2]
    expect ann.delete("/jobs/{ids[1]}").status() == 204
    expect listed_ids(ann.get("/jobs?limit=2&after={two.text_at("next")}")) == ids[2..4]

    for limit in [0, 101] { expect ann.get("/jobs?limit={limit}").status() == 400 }
  })
}

test "an order may have 32 inks, but not 33" {
  with_customer(ann => {
    for n in 4..=33 {
      _ = shop.admin().post("/inks", json.object().put("name", "Ink {n}").finish())
    }

    inks = List.filled_by(33, at => at + 1)
    expect order(ann, 1, 500, ink_ids: inks[..32]).status() == 201
    refused = order(ann, 1, 500, ink_ids: inks)
    expect refused.status() == 400 and refused.text_at("field") == "ink_ids"
  })
}
