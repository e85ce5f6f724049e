// Issues and revokes tokens on the server and in a plain model, and compares which still work.
import keys
import net
import tasks
import server/scenarios { Reply, TestClient }
import ./shop

with scenarios
with Keys, keys.KeyChecks = shop.secrets()

// ## The model

// `under` is a position in the ledger. A token `is_withdrawn` if it was itself revoked or replaced.
data Entry { client: TestClient, account_id: Int, under: Int?, is_withdrawn: Bool = false }

// A copy of the server. `root` is the position in the ledger of its ADMIN_TOKEN.
data Server { port: net.Port = shop.first_port, root: Int = 0 }

// Every token that there has ever been, starting with ADMIN_TOKEN, and the copy that's being
// called.
data Ledger { tokens: List<Entry>, server: Server = Server {} }

type Verb = issue | revoke

// `by` is a position in the ledger.
data Request { by: Int, verb: Verb, account_id: Int }

// The tokens further up this one's chain.
fn Ledger.above(self, at: Int) -> List<Entry> {
  under = @tokens[at].under else return []
  var entries = @above(under)
  entries.push(@tokens[under])
  entries
}

fn Ledger.root(self, at: Int) -> Int { @root(@tokens[at].under else return at) }

fn Ledger.works(self, at: Int) -> Bool {
  @root(at) == @server.root
    and not @tokens[at].is_withdrawn
    and not @above(at).any(entry => entry.is_withdrawn)
}

fn Ledger.positions(self) -> List<Int> { List.filled_by(@tokens.size, at => Int(at)) }
fn Ledger.working(self) -> List<Int> { @positions().filter(at => @works(at)) }

// Returns what the server should have answered. `reply` only supplies a new token's text.
fn Ledger.answer(edit self, request: Request, reply: Reply) -> Text {
  Request { by, verb, account_id } = request
  if not @works(by) { return "401" }
  if account_id == 1 { return "409 fixed_token" }
  if verb is :issue and @above(by).any(entry => entry.account_id == account_id) {
    return "409 own_issuer"
  }

  for edit entry in @tokens {
    if entry.account_id == account_id { entry.is_withdrawn = true }
  }

  if verb is :revoke { return "204" }

  text: Text = if reply.status() == 201 { reply.text_at("token") } else { "not issued" }
  under = if @tokens[by].account_id == account_id { @tokens[by].under } else { some(by) }
  @tokens.push(Entry { client: shop.with_token("account {account_id}", text), account_id, under })
  "201"
}

// ## The server

fn Ledger.client(self, at: Int) -> TestClient { @tokens[at].client.with_port(@server.port) }

fn Ledger.send(self, request: Request) -> Reply {
  method = if request.verb is :issue { "POST" } else { "DELETE" }
  @client(request.by).call(method, "/accounts/{request.account_id}/token", "")
}

fn answer_in(reply: Reply) -> Text {
  if reply.status() == 409 { "409 {reply.text_at("code")}" } else { "{reply.status()}" }
}

fn Ledger.let_in(self) -> List<Int> { @positions().filter(at => shop.works(@client(at))) }

fn Ledger.follow(edit self, request: Request) {
  reply = @send(request)
  expect answer_in(reply) == @answer(request, reply)
}

// Adds admins 2 to 7. Tokens 1 to 4, of accounts 2 to 5, are each issued under the one before.
// Token 5, of account 6, is under ADMIN_TOKEN, and account 7 has none.
fn set_up() -> Ledger {
  var ledger = Ledger { tokens: [Entry { client: shop.admin(), account_id: 1, under: none }] }
  for _ in 2..=7 { _ = shop.add_account("boss", "admin") }
  for at, by in [0, 1, 2, 3, 0] {
    ledger.follow(Request { by, verb: :issue, account_id: at + 2 })
  }

  ledger
}

// ## The tests

type Pick = Int where 0 <= it <= 7
type AccountId = Int where 1 <= it <= 7
type Steps = List<(Pick, Verb, AccountId)> where it.size <= 10

test "a token works until it or one up its chain is withdrawn, whoever asks for what" (
  steps: Steps,
) {
  set_time_limit(120s)
  shop.with_server(() => {
    var ledger = set_up()
    for (pick, verb, account_id) in steps {
      newest_first = ledger.working().reversed()
      ledger.follow(Request { by: newest_first[pick % newest_first.size], verb, account_id })
      expect ledger.let_in() == ledger.working()
    }
  })
}

type Value = Int where 0 <= it <= 2
type CopyNumber = Int where 0 <= it <= 1

// Only the first copy is restarted.
type Event = ask(CopyNumber, Pick, Verb, AccountId) | restart(Value)
type Events = List<Event> where it.size <= 8

test "each copy accepts just the chains that began with its own ADMIN_TOKEN, whatever is restarted" (
  second: Value,
  events: Events,
) {
  set_time_limit(120s)
  values: [Str] = [
    shop.admin_token,
    "a second value for the setting",
    "a third value for the setting",
  ]
  shop.with_server(() => {
    var ledger = set_up()
    var roots: List<Int> = [0]
    for value in values[1..] {
      roots.push(ledger.tokens.size)
      ledger.tokens.push(Entry {
        client: shop.with_token("admin", value),
        account_id: 1,
        under: none,
      })
    }

    scenarios.kill()
    var first = shop.start_copy(shop.first_port, values[0])
    _ = shop.start_copy(shop.second_port, values[second])
    var servers = [Server {}, Server { port: shop.second_port, root: roots[second] }]

    // Every run ends by changing the setting, and then putting the first value back.
    for event in events + [:restart(1), :restart(0)] {
      match event {
        :ask(number, pick, verb, account_id) => {
          ledger.server = servers[number]
          newest_first = ledger.working().reversed()
          ledger.follow(Request { by: newest_first[pick % newest_first.size], verb, account_id })
        }
        :restart(value) => {
          shop.stop_copy(first)
          first = shop.start_copy(shop.first_port, values[value])
          servers[0].root = roots[value]
        }
      }

      for server in servers {
        ledger.server = server
        expect ledger.let_in() == ledger.working()
      }
    }
  })
}

// This one doesn't ask the model what should happen.
test "a token route that reports success has ended the account's token, and a refusal ends none" {
  set_time_limit(120s)
  request = Request { by: each(0, 2), verb: each(Verb.all), account_id: each(1..9) }
  shop.with_server(() => {
    ledger = set_up()
    if ledger.send(request).status() < 300 {
      expect ledger.let_in().all(at => ledger.tokens[at].account_id != request.account_id)
    } else {
      expect ledger.let_in() == ledger.positions()
    }
  })
}

fn any_request() -> Request {
  each(
    Request { by: 0, verb: :revoke, account_id: 2 },
    Request { by: 0, verb: :issue, account_id: 4 },  // This moves it out of the chain.
    Request { by: 2, verb: :issue, account_id: 3 },  // This is the caller's own.
    Request { by: 4, verb: :issue, account_id: 7 },
    Request { by: 4, verb: :revoke, account_id: 3 },
    // Together, these two would make a ring.
    Request { by: 3, verb: :issue, account_id: 6 },
    Request { by: 5, verb: :issue, account_id: 2 },
  )
}

test "any two changes to a chain at once end as they would one at a time" {
  set_time_limit(5m)
  requests = [any_request(), any_request()]
  shop.with_server(() => {
    before = set_up()
    replies = tasks.map_index(2, i => before.send(requests[i]))
    expect [0, 1].any(first => {
      var ledger = copy before
      for i in [first, 1 - first] {
        if ledger.answer(requests[i], replies[i]) != answer_in(replies[i]) { return false }
      }

      ledger.let_in() == ledger.working()
    })
  })
}
