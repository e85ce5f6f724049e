import keys
import tasks
import server/scenarios { TestClient, anonymous, fill_in_path, served_routes, wait }
import server/test_db
import ./shop { admin, hire, restart_with, with_server, with_token, works }

with scenarios
with Keys, keys.KeyChecks = shop.secrets()

test "an admin adds accounts, and a stranger can't" {
  with_server(() => {
    ann = `{"name":"ann","role":"sales"}`
    expect admin().post("/accounts", ann).body == `{"id":2,"name":"ann","role":"sales"}`
    expect admin().post("/accounts", `{"name":"bo","role":"boss"}`).status() == 400
    expect admin().post("/accounts", `{"name":" ","role":"sales"}`).status() == 400
    expect anonymous().post("/accounts", ann).status() == 401
    expect with_token("eve", "a token that nobody issued").post("/accounts", ann).status() == 401
    expect admin().get("/accounts").json_at("items.1") == `{"id":2,"name":"ann","role":"sales"}`
  })
}

test "only admins hand out tokens" {
  with_server(() => {
    ann = hire("ann", each("sales", "planner"))
    expect ann.post("/accounts/2/token", "").status() == 403
    expect admin().post("/accounts/3/token", "").status() == 404
  })
}

test "a token ends when it's replaced or revoked" {
  with_server(() => {
    first = hire("ann", "admin")
    expect first.get("/accounts").status() == 200

    second = with_token("ann", admin().post("/accounts/2/token", "").text_at("token"))
    expect first.get("/accounts").status() == 401
    expect second.get("/accounts").status() == 200

    expect admin().delete("/accounts/2/token").status() == 204
    expect second.get("/accounts").status() == 401
  })
}

test "an admin who's revoked during a slow request doesn't get a new token by it" {
  with_server(() => {
    eve = hire("eve", "admin")
    (renewed, revoked) = tasks.all(
      () => eve.with_slow_body(1s).post("/accounts/2/token", `{}`),
      () => {
        wait(300ms)
        admin().delete("/accounts/2/token")
      },
    )

    expect revoked.status() == 204
    expect renewed.status() == 401
  })
}

// Calls every route that needs a token, all at once, with nothing that it could act on.
fn call_each_route(client: TestClient) -> List<(Text, Int)> {
  routes = served_routes().filter(route => route.1 != "/healthz")
  tasks.map_index(routes.size, at => {
    (method, pattern) = routes[at]
    ("{method} {pattern}", client.call(method, fill_in_path(pattern, ["99"])[0], `{}`).status())
  })
}

test "no route serves a request whose token was revoked or replaced while it arrived" {
  with_server(() => {
    eve = hire("eve", each("sales", "planner", "admin")).with_slow_body(1s)
    ending = each("DELETE", "POST")
    usual = call_each_route(eve)
    expect usual.size >= 22 and usual.all(((_, status)) => status is 200 | 400 | 403 | 404)

    (late, ended) = tasks.all(
      () => call_each_route(eve),
      () => {
        wait(300ms)
        admin().call(ending, "/accounts/2/token", "")
      },
    )

    // Another role's route is still refused for the role.
    expect ended.status() < 300
    expect late == usual.map(((route, status)) => (route, if status == 403 { 403 } else { 401 }))
  })
}

test "an admin who renews their token just as it's revoked is left with none" {
  set_time_limit(5m)
  with_server(() => {
    eve = hire("eve", "admin")
    (renewed, revoked) = simulate(only: [], () => {
      tasks.all(() => eve.post("/accounts/2/token", ""), () => admin().delete("/accounts/2/token"))
    })

    expect revoked.status() == 204 and renewed.status() is 201 | 401
    expect test_db.rows("select id from account where token_hash is not null").is_empty()
  })
}

test "when two admins revoke each other at once, one of them keeps their token" {
  set_time_limit(5m)
  with_server(() => {
    admins = [hire("ann", "admin"), hire("eve", "admin")]
    statuses = simulate(only: [], () => {
      tasks.map_index(2, i => admins[i].delete("/accounts/{3 - i}/token").status())
    })

    expect statuses.sorted() == [204, 401]
    for i, each_admin in admins {
      expect each_admin.get("/accounts").status() == if statuses[i] == 204 { 200 } else { 401 }
    }
  })
}

test "a retry under an account's new token isn't done twice" {
  with_server(() => {
    acme = `{"name":"Acme","overrun_limit":5}`
    first = hire("ann", "sales").with_header("idempotency-key", "k").post("/customers", acme)
    renewed = with_token("ann", admin().post("/accounts/2/token", "").text_at("token"))
    expect renewed.with_header("idempotency-key", "k").post("/customers", acme).body == first.body
    expect renewed.get("/customers").int_at("items.size") == 1
  })
}

test "while the database is down, a good token gets 503 and not 401, and it works again afterward" {
  with_server(() => {
    ann = hire("ann", "sales")
    scenarios.set_peer("sql", :down)
    expect call_each_route(ann).filter(((_, status)) => status != 503) == []

    scenarios.set_peer("sql", :ok)
    expect scenarios.becomes_true(1m, () => ann.get("/jobs").status() == 200)
  })
}

// ## Chains of tokens

// ADMIN_TOKEN issued the tokens of admin A and planner Q. A issued those of admin B and of S in
// sales, and B issued planner P's. Their accounts are 2 to 6, in that order.
data Chain { a: TestClient, q: TestClient, b: TestClient, s: TestClient, p: TestClient }

fn with_chain(scene: fn(Chain)) {
  with_server(() => {
    (a, q) = (hire("a", "admin"), hire("q", "planner"))
    (b, s) = (shop.hire_under(a, "b", "admin"), shop.hire_under(a, "s", "sales"))
    p = shop.hire_under(b, "p", "planner")
    scene(Chain { a, q, b, s, p })
  })
}

// The letters of those whose first tokens still work.
fn Chain.working(self) -> Text {
  [("A", @a), ("Q", @q), ("B", @b), ("S", @s), ("P", @p)]
    .filter(((_, client)) => works(client))
    .map(((letter, _)) => "{letter}")
    .join("")
}

fn issue(issuer: TestClient, account_id: Int) -> TestClient {
  reply = issuer.post("/accounts/{account_id}/token", "")
  expect reply.status() == 201
  with_token("account {account_id}", reply.text_at("token"))
}

test "revoking a token ends its chain for good, and leaves the accounts and their work" {
  with_chain(chain => {
    shop.stock_catalog()
    sheet = shop.gang(2, []).save(chain.p)
    expect admin().delete("/accounts/2/token").status() == 204
    expect chain.working() == "Q"
    expect chain.b.post("/accounts/2/token", "").status() == 401
    expect chain.q.get("/sheets/1").body == sheet.body
    expect shop.regang(1, 1, [], spoilage: 5).save(chain.q).status() == 200

    expect works(issue(admin(), 2)) and works(issue(admin(), 6))
    expect chain.working() == "Q"
  })
}

test "a chain goes by who issued each account's present token" {
  with_chain(chain => {
    (s, q, a) = (issue(admin(), 5), issue(chain.a, 3), issue(admin(), 2))
    expect works(s) and works(a) and not works(q)
    expect chain.working() == ""
  })
}

test "an admin's own new token takes the old one's place in the chain" {
  with_chain(chain => {
    b = issue(chain.b, 4)
    expect works(b)
    expect chain.working() == "AQS"

    expect admin().delete("/accounts/2/token").status() == 204
    expect not works(b)
  })
}

test "an admin can revoke a token further up their chain, but can't replace it" {
  with_chain(chain => {
    refusal = chain.b.post("/accounts/2/token", "")
    expect refusal.status() == 409 and refusal.text_at("code") == "own_issuer"
    expect chain.working() == "AQBSP"

    expect chain.b.delete("/accounts/2/token").status() == 204
    expect chain.working() == "Q"
  })
}

test "a token that's issued just as its chain is revoked ends with it" {
  set_time_limit(5m)
  with_chain(chain => {
    // The revoking has no reason to write to a new account's row, as it has to P's.
    account_id = each(6, shop.add_account("n", "admin"))
    (issued, revoked) = simulate(only: [], () => {
      tasks.all(
        () => chain.b.post("/accounts/{account_id}/token", ""),
        () => admin().delete("/accounts/2/token"),
      )
    })

    expect revoked.status() == 204 and issued.status() is 201 | 401
    if issued.status() == 201 { expect not works(with_token("new", issued.text_at("token"))) }
    expect chain.working() == "Q"
  })
}

// ## Account 1

test "account 1's token can't be replaced or revoked, and the refusal says what to do" {
  with_server(() => {
    (boss, pat) = (hire("boss", "admin"), hire("pat", "planner"))
    method = each("DELETE", "POST")
    for caller in [admin(), boss] {
      refusal = caller.call(method, "/accounts/1/token", "")
      expect refusal.status() == 409 and refusal.text_at("code") == "fixed_token"
      expect refusal.text_at("error").contains("change the ADMIN_TOKEN setting")
    }

    expect pat.call(method, "/accounts/1/token", "").status() == 403
    expect anonymous().call(method, "/accounts/1/token", "").status() == 401
    expect works(admin()) and works(boss) and works(pat)
  })
}

// ## Changing ADMIN_TOKEN

const new_value: Str = "a new value for ADMIN_TOKEN"

fn new_admin() -> TestClient { with_token("new admin", new_value) }

test "changing ADMIN_TOKEN ends every chain, and leaves the accounts and their work" {
  with_server(() => {
    (a, p) = (hire("a", "admin"), hire("p", "planner"))
    s = shop.hire_under(a, "s", "sales")
    shop.stock_catalog()
    sheet = shop.gang(2, []).save(p)
    accounts = admin().get("/accounts")

    restart_with(shop.admin_token)
    expect works(a) and works(p) and works(s)

    restart_with(new_value)
    expect not [admin(), a, p, s].any(client => works(client))
    expect a.post("/accounts", `{"name":"eve","role":"admin"}`).status() == 401
    expect accounts.int_at("items.size") == 4 and new_admin().get("/accounts").body == accounts.body

    renewed = issue(new_admin(), 3)
    expect renewed.get("/sheets/1").body == sheet.body
    restart_with(new_value)
    expect works(renewed)

    expect scenarios.count_writes_containing("Kraft") > 0
    for value in [shop.admin_token, new_value] {
      expect scenarios.count_writes_containing(value) == 0
    }
  })
}

test "a copy with a new ADMIN_TOKEN accepts nothing that a copy with the old one goes on to issue" {
  with_server(() => {
    scenarios.kill()
    first = shop.start_copy(shop.first_port, shop.admin_token)
    a = hire("a", "admin")
    _ = shop.start_copy(shop.second_port, new_value)
    ended = [admin(), a, hire("b", "admin"), shop.hire_under(a, "s", "sales")]
    expect not ended.any(client => works(client.with_port(shop.second_port)))

    shop.stop_copy(first)
    _ = shop.start_copy(shop.first_port, new_value)
    expect not ended.any(client => works(client))
    for issuer in [new_admin(), new_admin().with_port(shop.second_port)] {
      renewed = issue(issuer, 2)
      expect works(renewed) and works(renewed.with_port(shop.second_port))
    }
  })
}
