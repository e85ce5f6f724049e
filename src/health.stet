// Whether the database can be reached, for /healthz.
import settings
import tasks
import server/db { Db }

// The pool's connections may all be busy, or left silent by an outage that has ended. So if one of
// those doesn't answer, this tries a new one.
pub fn is_reachable() -> Bool {
  if answers() { return true }
  with db.Pool = db.new_pool(), Db = settings.Given<db.Database>.get().for_background() {
    answers()
  }
}

// A database that's cut off may never answer, and /healthz has to show that within 10 seconds.
fn answers() -> Bool {
  tasks.limit_waits(2s, () => db.one<Int>("select 1") is not none) catch _ { false }
}
