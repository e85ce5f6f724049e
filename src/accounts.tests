import keys
import server/scenarios { anonymous }
import ./shop { admin, with_server, with_token }

with scenarios
with Keys, keys.KeyChecks = shop.secrets()

test "an admin adds accounts, and a stranger can't" {
  with_server(() => {
    ann = `{"name":"ann","role":"sales"}`
    expect admin().post("/accounts", ann).body == `{"id":2,"name":"ann","role":"sales"}`
    expect admin().post("/accounts", `{"name":"bo","role":"boss"}`).status() == 400
    expect admin().post("/accounts", `{"name":" ","role":"sales"}`).status() == 400
    expect anonymous().post("/accounts", ann).status() == 401
    expect with_token("eve", "a token that nobody issued").post("/accounts", ann).status() == 401
    expect admin().get("/accounts").json_at("items.1") == `{"id":2,"name":"ann","role":"sales"}`
  })
}
