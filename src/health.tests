// What a monitor sees at /healthz.
import keys
import server/scenarios { anonymous, set_peer, wait }
import ./shop { with_server }

with scenarios
with Keys, keys.KeyChecks = shop.secrets()

fn health() -> Int { anonymous().get("/healthz").status() }

test "/healthz gives 503 while the database is down, and 200 once it's back" {
  with_server(() => {
    expect health() == 200 and anonymous().get("/healthz").body == "ok"

    set_peer("sql", :down)
    wait(10s)
    expect health() == 503

    set_peer("sql", :ok)
    wait(10s)
    expect health() == 200
  })
}
