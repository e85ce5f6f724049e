// The orders and requests that tests draw at random, to send to the server and to the plain model.
import ./model { Correction, Model, Order, Plan, Request, Seen }
import ./shop { Percent, Setup }

// ## The orders

const job_count = 7

pub type Small = Int where 1 <= it <= 12
pub type Limit = Int where 0 <= it <= 12
pub type Ink = Int where 1 <= it <= 3
pub type Inks = List<Ink> where 1 <= it.size <= 4

// Most orders match, or few plans would be accepted. The fifth is on another paper, and the last
// two have `odd_inks`, which may be more inks, fewer, others, or the same in another order.
pub data Orders { quantities: [Small; job_count], inks: Inks, odd_inks: Inks }

fn Orders.get(self, at: Int) -> Order {
  inks = (if at < 5 { @inks } else { @odd_inks }).map(ink => Int(ink))
  setup = Setup {
    paper_id: if at == 4 { 2 } else { 1 },
    ink_ids: if at % 2 == 0 { inks } else { inks.reversed() },
  }

  Order { customer: 1 + at % 2, quantity: @quantities[at], setup }
}

pub fn Orders.all(self) -> List<Order> { List.filled_by(job_count, at => @get(at)) }

// ## The requests

pub type Pick = Int where 0 <= it < job_count
pub type Picks = List<Pick> where it.size <= 3
pub type Width = Int where 1 <= it <= 3
pub type FillToRun = Int where 1 <= it <= 30
pub type Waste = Int where 0 <= it <= 80
pub type Hundredths = Int where 0 <= it <= 99

// `open` has more jobs, whose slots are left to the server. They come first or last in the plan.
pub data Draft {
  first: (Pick, Width),
  second: (Pick, Width)?,
  third: (Pick, Width)?,
  open: Picks?,
  is_open_first: Bool,
  percent: (Waste, Hundredths),
}

// A new sheet has its first job's paper and inks, unless it's `like` another's.
pub type Action =
  | plan(Draft, like: Pick?)
  | plan_nothing(like: Pick)
  | fill(Draft?, FillToRun, like: Pick)
  | replan(Pick, Draft)
  | refill(Pick, Draft?, FillToRun)
  | replan_stale(Pick, Draft)
  | print(Pick)
  | discard(Pick)
  | set_limit(Bool, Limit)
  | cancel(Pick)
  | correct(Pick, Small?, is_renamed: Bool)
  | correct_placed(Pick, Small)

pub type Actions = List<Action> where it.size <= 16

fn Draft.plan(self) -> Plan {
  var jobs = List<(Int, Int?)>()
  var given = List<(Int, Int?)>()
  for share in [some(@first), @second, @third] {
    (pick, width) = share else continue
    given.push((pick + 1, width))
  }

  open = shop.all_open((@open else []).map(pick => pick + 1))
  for share in if @is_open_first { open + given } else { given + open } {
    if not jobs.any(job => job.0 == share.0) { jobs.push(share) }
  }

  Plan { jobs, percent: Percent.units(@percent.0 * 100 + @percent.1) }
}

fn filling(draft: Draft?, fill_to_run: Int) -> Plan {
  listed = draft.map(each => each.plan()) else Plan { jobs: [] }
  Plan { ..listed, fill_to_run }
}

// One of the sheets, or if there are none, one that doesn't exist.
fn pick_sheet(plain: Model, pick: Pick, versions_behind: Int = 0) -> Seen {
  if plain.gangs.is_empty() { return Seen { id: 99, version: 1 } }
  gang = plain.gangs[pick % plain.gangs.size]
  Seen { id: gang.id, version: gang.version - versions_behind }
}

// One of the jobs that are on sheets, or if there are none, one that doesn't exist.
fn pick_placed(plain: Model, pick: Pick) -> Int {
  placed = plain.gangs.flat_map(gang => gang.plan.jobs.map(job => job.0))
  if placed.is_empty() { 99 } else { placed[pick % placed.size] }
}

pub fn Action.request(self, orders: Orders, plain: Model) -> Request {
  match self {
    :plan(draft, like) => :plan(orders.get(like else draft.first.0).setup, draft.plan())
    :plan_nothing(like) => :plan(orders.get(like).setup, Plan { jobs: [] })
    :fill(draft, run, like) => :plan(orders.get(like).setup, filling(draft, run))
    :replan(pick, draft) => :replan(pick_sheet(plain, pick), draft.plan())
    :refill(pick, draft, run) => :replan(pick_sheet(plain, pick), filling(draft, run))
    :replan_stale(pick, draft) => :replan(pick_sheet(plain, pick, versions_behind: 1), draft.plan())
    :print(pick) => :print(pick_sheet(plain, pick))
    :discard(pick) => :discard(pick_sheet(plain, pick))
    :set_limit(is_first, limit) => :set_limit(if is_first { 1 } else { 2 }, limit)
    :cancel(pick) => :cancel(pick + 1)
    :correct(pick, quantity, is_renamed) => :correct(pick + 1, Correction {
      quantity: quantity.map(each => Int(each)),
      title: if is_renamed { "Tags" } else { none },
    })
    :correct_placed(pick, quantity) => :correct(pick_placed(plain, pick), Correction { quantity })
  }
}
