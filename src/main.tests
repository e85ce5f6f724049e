// Runs generated requests on the server and on the plain model in model.tests, and compares the two
// after each one.
import keys
import server/scenarios
import ./model { Model, Order, Plan, Request, Seen }
import ./shop

with scenarios
with Keys, keys.KeyChecks = shop.secrets()

const job_count = 6

type Small = Int where 1 <= it <= 12
type Limit = Int where 0 <= it <= 12
type Pick = Int where 0 <= it < job_count
type Width = Int where 1 <= it <= 3
type Waste = Int where 0 <= it <= 80
data Draft { first: (Pick, Width), second: (Pick, Width)?, third: (Pick, Width)?, percent: Waste }

type Action =
  | plan(Draft)
  | replan(Pick, Draft)
  | print(Pick)
  | discard(Pick)
  | set_limit(Bool, Limit)

type Actions = List<Action> where it.size <= 12

fn Draft.plan(self) -> Plan {
  var jobs = List<(Int, Int)>()
  for share in [some(@first), @second, @third] {
    (pick, width) = share else continue
    if not jobs.any(job => job.0 == pick + 1) { jobs.push((pick + 1, width)) }
  }

  Plan { jobs, percent: @percent }
}

// One of the sheets, or if there are none, one that doesn't exist.
fn pick_sheet(plain: Model, pick: Pick) -> Seen {
  if plain.gangs.is_empty() { return Seen { id: 99, version: 1 } }
  gang = plain.gangs[pick % plain.gangs.size]
  Seen { id: gang.id, version: gang.version }
}

fn Action.request(self, plain: Model) -> Request {
  match self {
    :plan(draft) => :plan(draft.plan())
    :replan(pick, draft) => :replan(pick_sheet(plain, pick), draft.plan())
    :print(pick) => :print(pick_sheet(plain, pick))
    :discard(pick) => :discard(pick_sheet(plain, pick))
    :set_limit(is_first, limit) => :set_limit(if is_first { 1 } else { 2 }, limit)
  }
}

test "the server agrees with a plain model" (
  quantities: [Small; job_count],
  limit: Limit,
  actions: Actions,
) {
  set_time_limit(120s)
  shop.with_shop(staff => {
    orders = List.filled_by(job_count, at => Order {
      customer: 1 + at % 2,
      quantity: quantities[at],
      is_kraft: at == 4,
    })

    var plain = model.set_up(staff, [12, limit], orders)
    for action in actions {
      _ = plain.follow(staff, action.request(plain))
      expect model.look_at(staff) == plain.view()
    }
  })
}
