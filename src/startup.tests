// Which values of ADMIN_TOKEN the server starts with.
import keys
import shlex
import server/scenarios { kill, start }
import ./shop { with_token, works }

with scenarios
with Keys, keys.KeyChecks = shop.secrets()

// The server has to exit with 2, and name the setting but not show its value. Returns the message.
fn refusal_of(value: Str) -> Text {
  process = scenarios.start_command("ADMIN_TOKEN={shlex.quote(value)}")
  expect process.wait_for_exit(10s) == 2

  message = process.stdout() + process.stderr()
  expect message.contains("ADMIN_TOKEN") and not message.contains(value.trim())
  message
}

test "a line feed or a space around ADMIN_TOKEN stops the start, and signs nobody out" {
  x = shop.admin_token
  shop.with_server(() => {
    pat = shop.hire("pat", "planner")
    kill()
    expect refusal_of("{x}\n").contains("control character")
    expect refusal_of("{x} ").contains("space")
    expect refusal_of(" {x}").contains("space")

    start([])
    expect works(pat)

    start(["ADMIN_TOKEN=correct horse battery staple"])
    expect works(with_token("admin", "correct horse battery staple"))
  })
}
