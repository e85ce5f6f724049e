// Runs generated requests on the server and on a plain model of the spec, and compares the two. The
// model tries each run length in turn, and shares no code with the server.
import keys
import server/scenarios { Reply }
import ./shop { Percent, Shop }

with scenarios
with Keys, keys.KeyChecks = shop.secrets()

// ## The model

data Order { customer: Int, quantity: Int, is_kraft: Bool }

// `jobs` has each job's id and slots.
data Gang { id: Int, version: Int, jobs: List<(Int, Int)>, percent: Int, is_printed: Bool }

// A customer's or a job's id is one more than its position.
data Model { limits: List<Int>, orders: List<Order>, gangs: List<Gang> }

const sheet_slots = 5
const longest_run = 100

fn Model.extra(self, job: (Int, Int), percent: Int, run: Int) -> Int {
  var spoiled = 0
  while spoiled * 100 < run * percent { spoiled += 1 }
  (run - spoiled) * job.1 - @orders[job.0 - 1].quantity
}

fn Model.run(self, jobs: [(Int, Int)], percent: Int) -> Int? {
  for run in 0..=longest_run {
    suits =
      jobs.all(job => 0 <= @extra(job, percent, run) <= @limits[@orders[job.0 - 1].customer - 1])
    if suits { return run }
  }

  none
}

fn Model.sheet_of(self, job_id: Int) -> Int? {
  @gangs.first_where(gang => gang.jobs.any(job => job.0 == job_id))?.id
}

// A refusal's code, and the jobs that it names.
fn Model.refusal(self, sheet_id: Int?, jobs: [(Int, Int)], percent: Int) -> (Text, List<Int>)? {
  ids = jobs.map(job => job.0)
  taken = ids.filter(id => @sheet_of(id) is not none and @sheet_of(id) != sheet_id)
  if not taken.is_empty() { return ("job_committed", taken) }

  kraft = ids.filter(id => @orders[id - 1].is_kraft)
  if not kraft.is_empty() { return ("mismatch", kraft) }
  if jobs.sum(job => job.1) > sheet_slots { return ("too_many_slots", []) }
  if @run(jobs, percent) is not none { return none }

  possible = jobs.filter(job => @run([job], percent) is not none)
  named = jobs.filter(
    job => not possible.has(job) or possible.any(other => @run([job, other], percent) is none)
  )
  ("no_run_length", named.map(job => job.0))
}

// ## The requests

const job_count = 6

type Small = Int where 1 <= it <= 12
type Limit = Int where 0 <= it <= 12
type Pick = Int where 0 <= it < job_count
type Width = Int where 1 <= it <= 3
type Waste = Int where 0 <= it <= 80
data Draft { first: (Pick, Width), second: (Pick, Width)?, third: (Pick, Width)?, percent: Waste }

type Action =
  | plan(Draft)
  | replan(Pick, Draft)
  | print(Pick)
  | discard(Pick)
  | set_limit(Bool, Limit)

type Actions = List<Action> where it.size <= 12

fn Draft.jobs(self) -> List<(Int, Int)> {
  var jobs = List<(Int, Int)>()
  for share in [some(@first), @second, @third] {
    (pick, width) = share else continue
    if not jobs.any(job => job.0 == pick + 1) { jobs.push((pick + 1, width)) }
  }

  jobs
}

fn Draft.spoilage(self) -> Percent { Percent.units(@percent * 100) }

fn expect_refusal(reply: Reply, code: Str, job_ids: [Int] = []) {
  expect reply.text_at("code") == code
  if not job_ids.is_empty() { expect shop.job_ids(reply) == job_ids }
}

// Returns the position of a sheet that can still be changed, if the pick is one.
fn Model.open_sheet(self, pick: Pick, send: fn(Gang) -> Reply) -> (Int, Reply)? {
  if @gangs.is_empty() { return none }
  at = pick % @gangs.size
  reply = send(@gangs[at])
  if not @gangs[at].is_printed { return (at, reply) }
  expect_refusal(reply, "sheet_printed")
  none
}

fn Model.act(edit self, staff: Shop, action: Action) {
  match action {
    :plan(draft) => {
      reply = shop.gang(staff.planner, sheet_slots, draft.jobs(), draft.spoilage())
      if @refusal(none, draft.jobs(), draft.percent) is some((code, ids)) {
        return expect_refusal(reply, code, ids)
      }

      @gangs.push(Gang {
        id: reply.int_at("id"),
        version: 1,
        jobs: draft.jobs(),
        percent: draft.percent,
        is_printed: false,
      })
    }
    :replan(pick, draft) => {
      (at, reply) = @open_sheet(
        pick,
        gang => shop.regang(staff.planner, gang.id, gang.version, draft.jobs(), draft.spoilage()),
      ) else return
      if @refusal(@gangs[at].id, draft.jobs(), draft.percent) is some((code, ids)) {
        return expect_refusal(reply, code, ids)
      }

      edit gang = @gangs[at]
      gang.version += 1
      gang.jobs = draft.jobs()
      gang.percent = draft.percent
    }
    :print(pick) => {
      (at, reply) =
        @open_sheet(pick, gang => shop.print(staff.planner, gang.id, gang.version)) else return
      expect reply.status() == 200
      @gangs[at].is_printed = true
    }
    :discard(pick) => {
      (at, reply) = @open_sheet(
        pick,
        gang => staff.planner.delete("/sheets/{gang.id}?version={gang.version}"),
      ) else return
      expect reply.status() == 204
      _ = @gangs.remove(at)
    }
    :set_limit(is_first, limit) => @set_limit(staff, if is_first { 1 } else { 2 }, limit)
  }
}

fn Model.set_limit(edit self, staff: Shop, customer: Int, limit: Int) {
  reply = staff.sales.patch("/customers/{customer}", "\{\"overrun_limit\":{limit}}")
  var over = List<Int>()
  for gang in @gangs.filter(each => not each.is_printed) {
    run = @run(gang.jobs, gang.percent) else panic("an unprinted sheet has a run")
    for job in gang.jobs {
      if @orders[job.0 - 1].customer == customer and @extra(job, gang.percent, run) > limit {
        over.push(job.0)
      }
    }
  }

  if not over.is_empty() { return expect_refusal(reply, "over_limit", over.sorted()) }
  expect reply.status() == 200
  @limits[customer - 1] = limit
}

// ## The comparison

fn Model.expect_sheet(self, staff: Shop, gang: Gang) {
  run = @run(gang.jobs, gang.percent) else panic("an unprinted sheet has a run")
  shown = staff.planner.get("/sheets/{gang.id}")
  expect shown.int_at("run_length") == run and shown.int_at("jobs.size") == gang.jobs.size
  for at, job in gang.jobs.sorted() {
    expect (shown.int_at("jobs.{at}.job_id"), shown.int_at("jobs.{at}.slots")) == job
    expect shown.int_at("jobs.{at}.overrun") == @extra(job, gang.percent, run)
  }

  var expected = List<(Int, Int, Int)>()
  for id in 1..=job_count {
    for slots in 1..=sheet_slots {
      jobs = gang.jobs + [(id, slots)]
      if @sheet_of(id) is none and @refusal(gang.id, jobs, gang.percent) is none {
        expected.push((id, slots, @run(jobs, gang.percent) else panic("it wasn't refused")))
      }
    }
  }

  expect offers(staff.planner.get("/sheets/{gang.id}/candidates")) == expected
}

// Each offer's job, slots and run length.
fn offers(reply: Reply) -> List<(Int, Int, Int)> {
  var found = List<(Int, Int, Int)>()
  for at, id in shop.job_ids(reply, "items") {
    for option in 0..reply.int_at("items.{at}.options.size") {
      path = "items.{at}.options.{option}"
      found.push((id, reply.int_at("{path}.slots"), reply.int_at("{path}.run_length")))
    }
  }

  found
}

test "the server agrees with a plain model" (
  quantities: [Small; job_count],
  limit: Limit,
  actions: Actions,
) {
  set_time_limit(120s)
  shop.with_shop(staff => {
    var model = Model { limits: [12, limit], orders: [], gangs: [] }
    for each_limit in model.limits { _ = shop.add_customer(staff.sales, each_limit) }
    for at, quantity in quantities {
      order = Order { customer: 1 + at % 2, quantity, is_kraft: at == 4 }
      _ = shop.order(
        staff.sales,
        order.customer,
        quantity,
        paper_id: if order.is_kraft { 2 } else { 1 },
      )
      model.orders.push(order)
    }

    for action in actions {
      model.act(staff, action)
      for gang in model.gangs.filter(each => not each.is_printed) {
        model.expect_sheet(staff, gang)
      }

      listed = staff.sales.get("/jobs")
      for at in 0..job_count {
        expect listed.json_at("items.{at}.sheet_id").to_int() == model.sheet_of(at + 1)
      }
    }
  })
}
