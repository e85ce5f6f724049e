import keys
import tasks
import server/scenarios { TestClient, anonymous, fill_in_path, served_routes, wait }
import server/test_db
import ./shop { admin, hire, with_server, with_token }

with scenarios
with Keys, keys.KeyChecks = shop.secrets()

test "an admin adds accounts, and a stranger can't" {
  with_server(() => {
    ann = `{"name":"ann","role":"sales"}`
    expect admin().post("/accounts", ann).body == `{"id":2,"name":"ann","role":"sales"}`
    expect admin().post("/accounts", `{"name":"bo","role":"boss"}`).status() == 400
    expect admin().post("/accounts", `{"name":" ","role":"sales"}`).status() == 400
    expect anonymous().post("/accounts", ann).status() == 401
    expect with_token("eve", "a token that nobody issued").post("/accounts", ann).status() == 401
    expect admin().get("/accounts").json_at("items.1") == `{"id":2,"name":"ann","role":"sales"}`
  })
}

test "only admins hand out tokens" {
  with_server(() => {
    ann = hire("ann", each("sales", "planner"))
    expect ann.post("/accounts/2/token", "").status() == 403
    expect admin().post("/accounts/3/token", "").status() == 404
  })
}

test "a token ends when it's replaced or revoked" {
  with_server(() => {
    first = hire("ann", "admin")
    expect first.get("/accounts").status() == 200

    second = with_token("ann", admin().post("/accounts/2/token", "").text_at("token"))
    expect first.get("/accounts").status() == 401
    expect second.get("/accounts").status() == 200

    expect admin().delete("/accounts/2/token").status() == 204
    expect second.get("/accounts").status() == 401
  })
}

test "an admin who's revoked during a slow request doesn't get a new token by it" {
  with_server(() => {
    eve = hire("eve", "admin")
    (renewed, revoked) = tasks.all(
      () => eve.with_slow_body(1s).post("/accounts/2/token", `{}`),
      () => {
        wait(300ms)
        admin().delete("/accounts/2/token")
      },
    )

    expect revoked.status() == 204
    expect renewed.status() == 401
  })
}

// Calls every route that needs a token, all at once, with nothing that it could act on.
fn call_each_route(client: TestClient) -> List<(Text, Int)> {
  routes = served_routes().filter(route => route.1 != "/healthz")
  tasks.map_index(routes.size, at => {
    (method, pattern) = routes[at]
    ("{method} {pattern}", client.call(method, fill_in_path(pattern, ["99"])[0], `{}`).status())
  })
}

test "no route serves a request whose token was revoked or replaced while it arrived" {
  with_server(() => {
    eve = hire("eve", each("sales", "planner", "admin")).with_slow_body(1s)
    ending = each("DELETE", "POST")
    usual = call_each_route(eve)
    expect usual.size >= 22 and usual.all(((_, status)) => status is 200 | 400 | 403 | 404)

    (late, ended) = tasks.all(
      () => call_each_route(eve),
      () => {
        wait(300ms)
        admin().call(ending, "/accounts/2/token", "")
      },
    )

    // Another role's route is still refused for the role.
    expect ended.status() < 300
    expect late == usual.map(((route, status)) => (route, if status == 403 { 403 } else { 401 }))
  })
}

test "an admin who renews their token just as it's revoked is left with none" {
  set_time_limit(5m)
  with_server(() => {
    eve = hire("eve", "admin")
    (renewed, revoked) = simulate(only: [], () => {
      tasks.all(() => eve.post("/accounts/2/token", ""), () => admin().delete("/accounts/2/token"))
    })

    expect revoked.status() == 204 and renewed.status() is 201 | 401
    expect test_db.rows("select id from account where token_hash is not null").is_empty()
  })
}

test "when two admins revoke each other at once, one of them keeps their token" {
  set_time_limit(5m)
  with_server(() => {
    admins = [hire("ann", "admin"), hire("eve", "admin")]
    statuses = simulate(only: [], () => {
      tasks.map_index(2, i => admins[i].delete("/accounts/{3 - i}/token").status())
    })

    expect statuses.sorted() == [204, 401]
    for i, each_admin in admins {
      expect each_admin.get("/accounts").status() == if statuses[i] == 204 { 200 } else { 401 }
    }
  })
}

test "a retry under an account's new token isn't done twice" {
  with_server(() => {
    acme = `{"name":"Acme","overrun_limit":5}`
    first = hire("ann", "sales").with_header("idempotency-key", "k").post("/customers", acme)
    renewed = with_token("ann", admin().post("/accounts/2/token", "").text_at("token"))
    expect renewed.with_header("idempotency-key", "k").post("/customers", acme).body == first.body
    expect renewed.get("/customers").int_at("items.size") == 1
  })
}

test "while the database is down, a good token gets 503 and not 401, and it works again afterward" {
  with_server(() => {
    ann = hire("ann", "sales")
    scenarios.set_peer("sql", :down)
    expect call_each_route(ann).filter(((_, status)) => status != 503) == []

    scenarios.set_peer("sql", :ok)
    expect scenarios.becomes_true(1m, () => ann.get("/jobs").status() == 200)
  })
}
