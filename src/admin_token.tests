// Which values of ADMIN_TOKEN the server starts with, and what changing it does.
import keys
import shlex
import system
import server/scenarios { TestClient, kill, start }
import server/test_db
import ./main
import ./shop { admin, hire, issue_token, restart_with, with_server, with_token, works }

with scenarios
with Keys, keys.KeyChecks = shop.secrets()

// ## Starting

// The server has to exit with 2, and name the setting but not show its value. Returns the message.
fn refusal_of(value: Str) -> Text {
  process = scenarios.start_command("ADMIN_TOKEN={shlex.quote(value)}")
  expect process.wait_for_exit(10s) == 2

  message = process.stdout() + process.stderr()
  expect message.contains("ADMIN_TOKEN") and not message.contains(value.trim())
  message
}

// Starts the server, and returns whether the value works as a token.
fn is_usable(value: Str) -> Bool {
  restart_with(value)
  expect scenarios.becomes_true(
    10s,
    () => scenarios.anonymous().get("/healthz").end is :status(200),
  )
  works(with_token("admin", value))
}

test "a line feed or a space around ADMIN_TOKEN stops the start, and signs nobody out" {
  x = shop.admin_token
  with_server(() => {
    pat = hire("pat", "planner")
    kill()
    expect refusal_of("{x}\n").contains("control character")
    expect refusal_of("{x} ").contains("space")
    expect refusal_of(" {x}").contains("space")

    start([])
    expect works(pat)

    expect is_usable("correct horse battery staple")
  })
}

// Every character up to the no-break space but NUL, which no variable can hold, and a few beyond.
fn odd_characters() -> List<Char> {
  List.filled_by(0xa0, at => Char.of(u32(at + 1)) else panic("It's below the surrogates."))
    + "é\u{2028}\u{3000}\u{feff}😀".char_list()
}

test "the server starts with just the values that work as a token, and leaves the database alone otherwise" {
  set_time_limit(120s)
  (before, after) =
    each(("", "0123456789abcdef"), ("01234567", "89abcdef"), ("0123456789abcdef", ""))
  is_at_an_end = before.is_empty() or after.is_empty()
  unusable = odd_characters()
    .filter(c => c is '\u{1}'..='\u{1f}' | '\u{7f}'..='\u{9f}' or (c == ' ' and is_at_an_end))

  test_db.run(main.main, [], autostart: false, () => {
    for c in unusable { _ = refusal_of("{before}{c}{after}") }
    expect test_db.rows("select tablename from pg_tables where schemaname = 'public'").is_empty()

    // One value has all of the others in the middle.
    usable = odd_characters().filter(c => not unusable.has(c)).map(c => "{c}")
    for part in if is_at_an_end { usable } else { [usable.join("")] } {
      expect is_usable("{before}{part}{after}")
    }
  })
}

test "ADMIN_TOKEN has 16 to 2,048 bytes of UTF-8" {
  test_db.run(main.main, [], autostart: false, () => {
    expect scenarios.run_command("").stderr.contains("ADMIN_TOKEN: it isn't set")
    expect refusal_of("x".repeat(15)).contains("under 16 bytes")
    expect refusal_of("x".repeat(2049)).contains("over 2,048 bytes")
    expect refusal_of(system.decode_file_name(concat(["x".repeat(16), [0xff]]))).contains("UTF-8")
    expect is_usable("é".repeat(8)) and is_usable("x".repeat(2048))
  })
}

// ## Changing ADMIN_TOKEN

const new_value: Str = "a new value for ADMIN_TOKEN"

fn new_admin() -> TestClient { with_token("new admin", new_value) }

test "changing ADMIN_TOKEN ends every chain, and leaves the accounts and their work" {
  with_server(() => {
    (a, p) = (hire("a", "admin"), hire("p", "planner"))
    s = shop.hire_under(a, "s", "sales")
    shop.stock_catalog()
    sheet = shop.gang(2, []).save(p)
    accounts = admin().get("/accounts")

    restart_with(shop.admin_token)
    expect works(a) and works(p) and works(s)

    restart_with(new_value)
    expect not [admin(), a, p, s].any(client => works(client))
    expect a.post("/accounts", `{"name":"eve","role":"admin"}`).status() == 401
    expect accounts.int_at("items.size") == 4 and new_admin().get("/accounts").body == accounts.body

    renewed = issue_token(new_admin(), 3)
    expect renewed.get("/sheets/1").body == sheet.body
    restart_with(new_value)
    expect works(renewed)

    expect scenarios.count_writes_containing("Kraft") > 0
    for value in [shop.admin_token, new_value] {
      expect scenarios.count_writes_containing(value) == 0
    }
  })
}

test "a copy with a new ADMIN_TOKEN accepts nothing that a copy with the old one goes on to issue" {
  with_server(() => {
    kill()
    first = shop.start_copy(shop.first_port, shop.admin_token)
    a = hire("a", "admin")
    _ = shop.start_copy(shop.second_port, new_value)
    ended = [admin(), a, hire("b", "admin"), shop.hire_under(a, "s", "sales")]
    expect not ended.any(client => works(client.with_port(shop.second_port)))

    shop.stop_copy(first)
    _ = shop.start_copy(shop.first_port, new_value)
    expect not ended.any(client => works(client))
    for issuer in [new_admin(), new_admin().with_port(shop.second_port)] {
      renewed = issue_token(issuer, 2)
      expect works(renewed) and works(renewed.with_port(shop.second_port))
    }
  })
}
