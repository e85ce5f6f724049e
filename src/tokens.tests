// Issuing and ending tokens, by example. token_model.tests does that with generated requests, and
// admin_token.tests changes ADMIN_TOKEN.
import keys
import tasks
import server/scenarios { TestClient, anonymous, wait }
import server/test_db
import ./shop { admin, call_each_route, hire, issue_token, with_server, with_token, works }

with scenarios
with Keys, keys.KeyChecks = shop.secrets()

test "only admins hand out tokens" {
  with_server(() => {
    ann = hire("ann", each("sales", "planner"))
    expect ann.post("/accounts/2/token", "").status() == 403
    expect admin().post("/accounts/3/token", "").status() == 404
    expect admin().delete("/accounts/3/token").status() == 404
  })
}

test "a token ends when it's replaced or revoked" {
  with_server(() => {
    first = hire("ann", "admin")
    expect first.get("/accounts").status() == 200

    second = with_token("ann", admin().post("/accounts/2/token", "").text_at("token"))
    expect first.get("/accounts").status() == 401
    expect second.get("/accounts").status() == 200

    expect admin().delete("/accounts/2/token").status() == 204
    expect second.get("/accounts").status() == 401
  })
}

// ## Chains of tokens

// ADMIN_TOKEN issued the tokens of admin A and planner Q. A issued those of admin B and of S in
// sales, and B issued planner P's. Their accounts are 2 to 6, in that order.
data Chain { a: TestClient, q: TestClient, b: TestClient, s: TestClient, p: TestClient }

fn with_chain(scene: fn(Chain)) {
  with_server(() => {
    (a, q) = (hire("a", "admin"), hire("q", "planner"))
    (b, s) = (shop.hire_under(a, "b", "admin"), shop.hire_under(a, "s", "sales"))
    p = shop.hire_under(b, "p", "planner")
    scene(Chain { a, q, b, s, p })
  })
}

// The letters of those whose first tokens still work.
fn Chain.working(self) -> Text {
  [("A", @a), ("Q", @q), ("B", @b), ("S", @s), ("P", @p)]
    .filter(((_, client)) => works(client))
    .map(((letter, _)) => "{letter}")
    .join("")
}

test "revoking a token ends its chain for good, and leaves the accounts and their work" {
  with_chain(chain => {
    shop.stock_catalog()
    sheet = shop.gang(2, []).save(chain.p)
    expect admin().delete("/accounts/2/token").status() == 204
    expect chain.working() == "Q"
    expect chain.b.post("/accounts/2/token", "").status() == 401
    expect chain.q.get("/sheets/1").body == sheet.body
    expect shop.regang(1, 1, [], spoilage: 5).save(chain.q).status() == 200

    expect works(issue_token(admin(), 2)) and works(issue_token(admin(), 6))
    expect chain.working() == "Q"
  })
}

test "a chain goes by who issued each account's present token" {
  with_chain(chain => {
    (s, q, a) = (issue_token(admin(), 5), issue_token(chain.a, 3), issue_token(admin(), 2))
    expect works(s) and works(a) and not works(q)
    expect chain.working() == ""
  })
}

test "an admin's own new token takes the old one's place in the chain" {
  with_chain(chain => {
    b = issue_token(chain.b, 4)
    expect works(b)
    expect chain.working() == "AQS"

    expect admin().delete("/accounts/2/token").status() == 204
    expect not works(b)
  })
}

test "an admin can revoke a token further up their chain, but can't replace it" {
  with_chain(chain => {
    refusal = chain.b.post("/accounts/2/token", "")
    expect refusal.status() == 409 and refusal.text_at("code") == "own_issuer"
    expect chain.working() == "AQBSP"

    expect chain.b.delete("/accounts/2/token").status() == 204
    expect chain.working() == "Q"
  })
}

// ## Account 1

test "account 1's token can't be replaced or revoked, and the refusal says what to do" {
  with_server(() => {
    (boss, pat) = (hire("boss", "admin"), hire("pat", "planner"))
    method = each("DELETE", "POST")
    for caller in [admin(), boss] {
      refusal = caller.call(method, "/accounts/1/token", "")
      expect refusal.status() == 409 and refusal.text_at("code") == "fixed_token"
      expect refusal.text_at("error").contains("change the ADMIN_TOKEN setting")
    }

    expect pat.call(method, "/accounts/1/token", "").status() == 403
    expect anonymous().call(method, "/accounts/1/token", "").status() == 401
    expect works(admin()) and works(boss) and works(pat)
  })
}

// ## Requests that are under way as a token ends

test "an admin who's revoked during a slow request doesn't get a new token by it" {
  with_server(() => {
    eve = hire("eve", "admin")
    (renewed, revoked) = tasks.all(
      () => eve.with_slow_body(1s).post("/accounts/2/token", `{}`),
      () => {
        wait(300ms)
        admin().delete("/accounts/2/token")
      },
    )

    expect revoked.status() == 204
    expect renewed.status() == 401
  })
}

test "no route serves a request whose token was revoked or replaced while it arrived" {
  with_server(() => {
    eve = hire("eve", each("sales", "planner", "admin")).with_slow_body(1s)
    ending = each("DELETE", "POST")
    usual = call_each_route(eve)
    expect usual.size >= 22 and usual.all(((_, status)) => status is 200 | 400 | 403 | 404)

    (late, ended) = tasks.all(
      () => call_each_route(eve),
      () => {
        wait(300ms)
        admin().call(ending, "/accounts/2/token", "")
      },
    )

    // Another role's route is still refused for the role.
    expect ended.status() < 300
    expect late == usual.map(((route, status)) => (route, if status == 403 { 403 } else { 401 }))
  })
}

test "an admin who renews their token just as it's revoked is left with none" {
  set_time_limit(5m)
  with_server(() => {
    eve = hire("eve", "admin")
    (renewed, revoked) = simulate(only: [], () => {
      tasks.all(() => eve.post("/accounts/2/token", ""), () => admin().delete("/accounts/2/token"))
    })

    expect revoked.status() == 204 and renewed.status() is 201 | 401
    expect test_db.rows("select id from account where token_hash is not null").is_empty()
  })
}

test "when two admins revoke each other at once, one of them keeps their token" {
  set_time_limit(5m)
  with_server(() => {
    admins = [hire("ann", "admin"), hire("eve", "admin")]
    statuses = simulate(only: [], () => {
      tasks.map_index(2, i => admins[i].delete("/accounts/{3 - i}/token").status())
    })

    expect statuses.sorted() == [204, 401]
    for i, each_admin in admins {
      expect each_admin.get("/accounts").status() == if statuses[i] == 204 { 200 } else { 401 }
    }
  })
}

test "a token that's issued just as its chain is revoked ends with it" {
  set_time_limit(5m)
  with_chain(chain => {
    // The revoking has no reason to write to a new account's row, as it has to P's.
    account_id = each(6, shop.add_account("n", "admin"))
    (issued, revoked) = simulate(only: [], () => {
      tasks.all(
        () => chain.b.post("/accounts/{account_id}/token", ""),
        () => admin().delete("/accounts/2/token"),
      )
    })

    expect revoked.status() == 204 and issued.status() is 201 | 401
    if issued.status() == 201 { expect not works(with_token("new", issued.text_at("token"))) }
    expect chain.working() == "Q"
  })
}
