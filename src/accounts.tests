import keys
import tasks
import server/scenarios { anonymous, wait }
import ./shop { admin, hire, with_server, with_token }

with scenarios
with Keys, keys.KeyChecks = shop.secrets()

test "an admin adds accounts, and a stranger can't" {
  with_server(() => {
    ann = `{"name":"ann","role":"sales"}`
    expect admin().post("/accounts", ann).body == `{"id":2,"name":"ann","role":"sales"}`
    expect admin().post("/accounts", `{"name":"bo","role":"boss"}`).status() == 400
    expect admin().post("/accounts", `{"name":" ","role":"sales"}`).status() == 400
    expect anonymous().post("/accounts", ann).status() == 401
    expect with_token("eve", "a token that nobody issued").post("/accounts", ann).status() == 401
    expect admin().get("/accounts").json_at("items.1") == `{"id":2,"name":"ann","role":"sales"}`
  })
}

test "only admins hand out tokens" {
  with_server(() => {
    ann = hire("ann", each("sales", "planner"))
    expect ann.post("/accounts/2/token", "").status() == 403
    expect admin().post("/accounts/3/token", "").status() == 404
  })
}

test "a token ends when it's replaced or revoked" {
  with_server(() => {
    first = hire("ann", "admin")
    expect first.get("/accounts").status() == 200

    second = with_token("ann", admin().post("/accounts/2/token", "").text_at("token"))
    expect first.get("/accounts").status() == 401
    expect second.get("/accounts").status() == 200

    expect admin().delete("/accounts/2/token").status() == 204
    expect second.get("/accounts").status() == 401
  })
}

test "an admin who's revoked during a slow request doesn't get a new token by it" {
  with_server(() => {
    eve = hire("eve", "admin")
    (renewed, revoked) = tasks.all(
      () => eve.with_slow_body(1s).post("/accounts/2/token", `{}`),
      () => {
        wait(300ms)
        admin().delete("/accounts/2/token")
      },
    )

    expect revoked.status() == 204
    expect renewed.status() == 401
  })
}
