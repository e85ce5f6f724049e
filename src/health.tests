// What a monitor sees at /healthz, and what callers see while the database is down.
import keys
import tasks
import server/scenarios { anonymous, set_peer, wait }
import ./shop { call_each_route, hire, with_server }

with scenarios
with Keys, keys.KeyChecks = shop.secrets()

fn health() -> Int { anonymous().get("/healthz").status() }

test "/healthz gives 503 while the database is down, and 200 once it's back" {
  with_server(() => {
    expect health() == 200 and anonymous().get("/healthz").body == "ok"

    set_peer("sql", :down)
    wait(10s)
    expect health() == 503

    set_peer("sql", :ok)
    wait(10s)
    expect health() == 200
  })
}

// A monitor asks twice a second, without waiting for its last answer. From 10 s on, every answer
// has to be this status. No request may take so long that one sent at the start would miss that.
fn expect_to_settle_on(status: Int) {
  began = Clock.monotonic()
  _ = tasks.map_index(30, at => {
    wait(500ms * at)
    sent = Clock.monotonic()
    seen = health()
    expect Clock.monotonic() - sent < 10s
    expect seen == status or Clock.monotonic() - began < 10s and seen is 200 | 503
  })
}

// `failover` also leaves every open connection silent for good.
type Outage = refused | dropped | stalled | failover

test "however the database is lost, /healthz follows it within 10 seconds, there and back" {
  set_time_limit(120s)
  (outage, is_long) = (each(Outage.all), each(false, true))
  with_server(() => {
    // These fill the pool with connections.
    _ = tasks.map_index(32, _ => shop.admin().get("/sheets/1"))
    expect health() == 200

    if outage is :failover { scenarios.silence_connections("sql") }
    set_peer("sql", match outage {
      :refused | :failover => :down
      :dropped => :drop
      :stalled => :stall
    })

    expect_to_settle_on(503)
    if is_long {
      wait(2m)
      expect health() == 503
    }

    set_peer("sql", :ok)
    expect_to_settle_on(200)
    expect shop.works(shop.admin())
  })
}

test "while the database is down, a good token gets 503 and not 401, and it works again afterward" {
  with_server(() => {
    ann = hire("ann", "sales")
    set_peer("sql", :down)
    expect call_each_route(ann).filter(((_, status)) => status != 503) == []

    set_peer("sql", :ok)
    expect scenarios.becomes_true(1m, () => ann.get("/jobs").status() == 200)
  })
}
