// Runs generated requests on the server and on the plain model in model.tests, and compares the two
// after each one.
import keys
import server/scenarios { Reply }
import ./model { Correction, Model, Order, Plan, Request, Seen }
import ./shop { Percent, Setup }

with scenarios
with Keys, keys.KeyChecks = shop.secrets()

// ## The orders

const job_count = 7

type Small = Int where 1 <= it <= 12
type Limit = Int where 0 <= it <= 12
type Ink = Int where 1 <= it <= 3
type Inks = List<Ink> where 1 <= it.size <= 4

// Most orders match, or few plans would be accepted. The fifth is on another paper, and the last
// two have `odd_inks`, which may be more inks, fewer, others, or the same in another order.
data Orders { quantities: [Small; job_count], inks: Inks, odd_inks: Inks }

fn Orders.get(self, at: Int) -> Order {
  inks = (if at < 5 { @inks } else { @odd_inks }).map(ink => Int(ink))
  setup = Setup {
    paper_id: if at == 4 { 2 } else { 1 },
    ink_ids: if at % 2 == 0 { inks } else { inks.reversed() },
  }

  Order { customer: 1 + at % 2, quantity: @quantities[at], setup }
}

// ## The requests

type Pick = Int where 0 <= it < job_count
type Picks = List<Pick> where it.size <= 3
type Width = Int where 1 <= it <= 3
type FillToRun = Int where 1 <= it <= 30
type Waste = Int where 0 <= it <= 80
type Hundredths = Int where 0 <= it <= 99

// `open` has more jobs, whose slots are left to the server. They come first or last in the plan.
data Draft {
  first: (Pick, Width),
  second: (Pick, Width)?,
  third: (Pick, Width)?,
  open: Picks?,
  is_open_first: Bool,
  percent: (Waste, Hundredths),
}

// A new sheet has its first job's paper and inks, unless it's `like` another's.
type Action =
  | plan(Draft, like: Pick?)
  | plan_nothing(like: Pick)
  | fill(Draft?, FillToRun, like: Pick)
  | replan(Pick, Draft)
  | refill(Pick, Draft?, FillToRun)
  | replan_stale(Pick, Draft)
  | print(Pick)
  | discard(Pick)
  | set_limit(Bool, Limit)
  | cancel(Pick)
  | correct(Pick, Small?, is_renamed: Bool)
  | correct_placed(Pick, Small)

type Actions = List<Action> where it.size <= 16

fn Draft.plan(self) -> Plan {
  var jobs = List<(Int, Int?)>()
  var given = List<(Int, Int?)>()
  for share in [some(@first), @second, @third] {
    (pick, width) = share else continue
    given.push((pick + 1, width))
  }

  open = shop.all_open((@open else []).map(pick => pick + 1))
  for share in if @is_open_first { open + given } else { given + open } {
    if not jobs.any(job => job.0 == share.0) { jobs.push(share) }
  }

  Plan { jobs, percent: Percent.units(@percent.0 * 100 + @percent.1) }
}

fn filling(draft: Draft?, fill_to_run: Int) -> Plan {
  listed = draft.map(each => each.plan()) else Plan { jobs: [] }
  Plan { ..listed, fill_to_run }
}

// One of the sheets, or if there are none, one that doesn't exist.
fn pick_sheet(plain: Model, pick: Pick, versions_behind: Int = 0) -> Seen {
  if plain.gangs.is_empty() { return Seen { id: 99, version: 1 } }
  gang = plain.gangs[pick % plain.gangs.size]
  Seen { id: gang.id, version: gang.version - versions_behind }
}

// One of the jobs that are on sheets, or if there are none, one that doesn't exist.
fn pick_placed(plain: Model, pick: Pick) -> Int {
  placed = plain.gangs.flat_map(gang => gang.plan.jobs.map(job => job.0))
  if placed.is_empty() { 99 } else { placed[pick % placed.size] }
}

fn Action.request(self, orders: Orders, plain: Model) -> Request {
  match self {
    :plan(draft, like) => :plan(orders.get(like else draft.first.0).setup, draft.plan())
    :plan_nothing(like) => :plan(orders.get(like).setup, Plan { jobs: [] })
    :fill(draft, run, like) => :plan(orders.get(like).setup, filling(draft, run))
    :replan(pick, draft) => :replan(pick_sheet(plain, pick), draft.plan())
    :refill(pick, draft, run) => :replan(pick_sheet(plain, pick), filling(draft, run))
    :replan_stale(pick, draft) => :replan(pick_sheet(plain, pick, versions_behind: 1), draft.plan())
    :print(pick) => :print(pick_sheet(plain, pick))
    :discard(pick) => :discard(pick_sheet(plain, pick))
    :set_limit(is_first, limit) => :set_limit(if is_first { 1 } else { 2 }, limit)
    :cancel(pick) => :cancel(pick + 1)
    :correct(pick, quantity, is_renamed) => :correct(pick + 1, Correction {
      quantity: quantity.map(each => Int(each)),
      title: if is_renamed { "Tags" } else { none },
    })
    :correct_placed(pick, quantity) => :correct(pick_placed(plain, pick), Correction { quantity })
  }
}

test "the server agrees with a plain model" (orders: Orders, limit: Limit, actions: Actions) {
  set_time_limit(120s)
  shop.with_shop(staff => {
    var plain = model.set_up(staff, [12, limit], List.filled_by(job_count, at => orders.get(at)))
    for action in actions {
      _ = plain.follow(staff, action.request(orders, plain))
      expect model.look_at(staff) == plain.view()
    }
  })
}

// A change that succeeded, with the clients who sent it under a key of its own.
data Done { staff: shop.Shop, request: Request, reply: Reply }

// Whether the sheet or the job that the reply was about has since been discarded or canceled.
fn Done.is_gone(self, plain: Model) -> Bool {
  if @request is :correct(job_id, _) { return not plain.orders.has(job_id) }
  model.answer_in(@reply).sheet is some(sheet) and not plain.gangs.any(gang => gang.id == sheet.id)
}

test "a retry gets its first reply until what that shows is gone, and never changes anything" (
  orders: Orders,
  actions: Actions,
) {
  set_time_limit(120s)
  shop.with_shop(staff => {
    var plain = model.set_up(staff, [12, 12], List.filled_by(job_count, at => orders.get(at)))
    var done = List<Done>()

    // Drawn requests are often refused, so every run fills a sheet, and ends by discarding one.
    first: List<Action> = [:fill(none, 30, like: 0), :correct(0, none, is_renamed: true)]
    for at, action in first + actions + [:refill(0, none, 30), :discard(0)] {
      (keyed, request) = (staff.with_key("key {at}"), action.request(orders, plain))
      reply = model.send(keyed, request)
      expect model.answer_in(reply) == plain.answer(request, model.answer_in(reply))
      if reply.status() < 300 { done.push(Done { staff: keyed, request, reply }) }
    }

    for earlier in done {
      retry = model.send(earlier.staff, earlier.request)
      if earlier.is_gone(plain) {
        expect retry.status() == 409 and retry.text_at("code") == "already_done"
      } else {
        expect (retry.status(), retry.body) == (earlier.reply.status(), earlier.reply.body)
      }
    }

    expect model.look_at(staff) == plain.view()
  })
}

// Generated requests seldom go this deep.
test "a printed sheet reads the same after its limit is lowered and its neighbors change" {
  shop.with_shop(staff => {
    orders = [9, 12, 12].map(quantity => Order { customer: 1, quantity })
    var plain = model.set_up(staff, [3], orders)
    steps: List<(Request, Int)> = [
      (:plan(Setup {}, Plan { jobs: [(2, 1), (1, 1)], percent: 7.69 }), 201),
      (:plan(Setup {}, Plan { jobs: [(3, 1)], percent: 7.7 }), 201),
      (:set_limit(1, 2), 409),
      (:print(Seen { id: 1, version: 1 }), 200),
      (:set_limit(1, 0), 200),
      (:cancel(1), 409),
      (:replan(Seen { id: 2, version: 1 }, Plan { jobs: [(2, 1)] }), 409),
      (:discard(Seen { id: 1, version: 2 }), 409),
      (:discard(Seen { id: 2, version: 1 }), 204),
      (:cancel(3), 204),
      (:plan(Setup {}, Plan { jobs: [(3, 1)] }), 400),
    ]

    for (request, status) in steps {
      expect plain.follow(staff, request) == status
      expect model.look_at(staff) == plain.view()
    }
  })
}
