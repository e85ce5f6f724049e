// A plain model of the spec, for tests to compare the server with. It tries each run length and
// each choice of slots in turn, and shares no code with the server.
import json { Json }
import server/scenarios { Reply }
import ./shop { Percent, PlanRequest, Setup, Shop }

// ## Requests, and what can be seen of them

pub const sheet_slots = 5

// `jobs` has each job's id, and its slots unless it's open.
pub data Plan { jobs: List<(Int, Int?)>, percent: Percent = 0, fill_to_run: Int? = none }

// A sheet, and the version of it that a planner saw.
pub data Seen { id: Int, version: Int }

pub data Correction is Json { quantity: Int? = none, title: Text? = none }

pub type Request =
  | plan(Setup, Plan)
  | replan(Seen, Plan)
  | print(Seen)
  | discard(Seen)
  | set_limit(customer: Int, limit: Int)
  | cancel(job_id: Int)
  | correct(job_id: Int, Correction)

data JobOnSheet is Json { job_id: Int, slots: Int, copies: Int, overrun: Int }

pub data Sheet is Json {
  id: Int,
  version: Int,
  is_printed: Bool,
  paper_id: Int,
  ink_ids: List<Int>,
  spoilage_percent: Percent,
  run_length: Int,
  empty_slots: Int,
  jobs: List<JobOnSheet>,
  fill_cut_short: Bool? = none,
}

// `named` has the jobs that a refusal lists, and `sheet` is the one that a change shows.
pub data Answer { status: Int, code: Text = "", named: List<Int> = [], sheet: Sheet? = none }

data Job is Json { id: Int, title: Text, quantity: Int, sheet_id: Int?, slots: Int? }
data Offer { sheet_id: Int, job_id: Int, slots: Int, run_length: Int }

// What the reads show of the whole shop.
pub data View { limits: List<Int>, jobs: List<Job>, sheets: List<Sheet>, offers: List<Offer> }

// ## The model

pub data Order { customer: Int, quantity: Int, setup: Setup = Setup {}, title: Text = "Cards" }

// A plan in which every job has its slots.
pub data Layout { jobs: List<(Int, Int)>, percent: Percent }

pub data Gang {
  id: Int,
  version: Int,
  setup: Setup,
  plan: Layout,
  run: Int,
  is_printed: Bool = false,
}

// A customer's id is one more than their position.
pub data Model { limits: List<Int>, orders: Map<Int, Order>, gangs: List<Gang> }

// The tests' orders are small enough that none needs more.
const longest_run = 100

fn Model.extra(self, job: (Int, Int), percent: Percent, run: Int) -> Int {
  var spoiled = 0
  while spoiled * 10_000 < run * percent.units { spoiled += 1 }
  (run - spoiled) * job.1 - @orders[job.0].quantity
}

fn Model.run(self, jobs: [(Int, Int)], percent: Percent) -> Int? {
  for run in 0..=longest_run {
    suits = jobs.all(job => 0 <= @extra(job, percent, run) <= @limits[@orders[job.0].customer - 1])
    if suits { return run }
  }

  none
}

fn Setup.matches(self, other: Setup) -> Bool {
  @paper_id == other.paper_id and Set.of(@ink_ids) == Set.of(other.ink_ids)
}

// The sheet that a job is on, and its slots there.
fn Model.place_of(self, job_id: Int) -> (Int, Int)? {
  for gang in @gangs {
    if gang.plan.jobs.first_where(job => job.0 == job_id) is some(job) { return (gang.id, job.1) }
  }

  none
}

// Returns the run length, or fails with the refusal.
fn Model.judge(self, sheet_id: Int?, setup: Setup, plan: Layout) -> Int {
  ids = plan.jobs.map(job => job.0)
  unknown = ids.filter(id => not @orders.has(id))
  if not unknown.is_empty() {
    fail Answer { status: 400, code: "unknown_job", named: unknown }
  }

  taken = ids.filter(id => @place_of(id) is some((on, _)) and on != sheet_id)
  if not taken.is_empty() {
    fail Answer { status: 409, code: "job_committed", named: taken }
  }

  others = ids.filter(id => not @orders[id].setup.matches(setup))
  if not others.is_empty() { fail Answer { status: 422, code: "mismatch", named: others } }
  if plan.jobs.sum(job => job.1) > sheet_slots {
    fail Answer { status: 422, code: "too_many_slots" }
  }

  if @run(plan.jobs, plan.percent) is some(run) { return run }
  possible = plan.jobs.filter(job => @run([job], plan.percent) is not none)
  named = plan.jobs.filter(
    job => not possible.has(job) or possible.any(other => @run([job, other], plan.percent) is none)
  )
  fail Answer { status: 422, code: "no_run_length", named: named.map(job => job.0) }
}

// Every way to give the open jobs slots, without overfilling the sheet.
fn every_choice(jobs: [(Int, Int?)]) -> List<List<(Int, Int)>> {
  (id, given) = jobs.last() else return [[]]
  var found = List<List<(Int, Int)>>()
  for start in every_choice(jobs[..jobs.size - 1]) {
    for slots in 1..=sheet_slots - start.sum(job => job.1) {
      if given is none or given == slots { found.push(start + [(id, slots)]) }
    }
  }

  found
}

// The shortest run of any choice, and the choice with the fewest slots for that run.
fn Model.best(self, jobs: [(Int, Int?)], percent: Percent) -> (Int, List<(Int, Int)>)? {
  every_choice(jobs)
    .filter_map(choice => @run(choice, percent).map(run => (run, copy choice)))
    .sorted()
    .first()
}

// Returns each job's slots and the run length, or fails with the refusal.
fn Model.choose(self, sheet_id: Int?, setup: Setup, plan: Plan) -> (Layout, Int) {
  least = Layout { jobs: plan.jobs.map(job => (job.0, job.1 else 1)), percent: plan.percent }
  if plan.jobs.all(job => job.1 is not none) { return (least, @judge(sheet_id, setup, least)) }

  _ = @judge(sheet_id, setup, least) catch refusal {
    if refusal.code != "no_run_length" { fail refusal }
  }

  if @best(plan.jobs, plan.percent) is some((run, jobs)) { return (Layout { ..least, jobs }, run) }
  var left = copy plan.jobs
  for _, job in reverse plan.jobs {
    others = left.filter(other => other != job)
    if @best(others, plan.percent) is none { left = others }
  }

  fail Answer { status: 422, code: "no_slot_choice", named: left.map(job => job.0) }
}

// The same, after trying each waiting job in turn if the plan asks for that.
fn Model.fill(self, sheet_id: Int?, setup: Setup, plan: Plan) -> (Layout, Int) {
  var accepted = @choose(sheet_id, setup, plan), jobs = copy plan.jobs
  longest = plan.fill_to_run else return accepted
  for id in @orders.keys().sorted() {
    if @place_of(id) is not none or jobs.any(job => job.0 == id) { continue }
    tried = @choose(sheet_id, setup, Plan { ..plan, jobs: jobs + [(id, none)] }) catch _ {
      continue
    }

    if tried.1 <= longest {
      accepted = tried
      jobs.push((id, none))
    }
  }

  accepted
}

// Returns the position of a sheet that can be changed, or fails with the refusal.
fn Model.open(self, seen: Seen) -> Int {
  at = @gangs.find_where(gang => gang.id == seen.id) else fail Answer { status: 404 }
  if @gangs[at].is_printed { fail Answer { status: 409, code: "sheet_printed" } }
  if @gangs[at].version != seen.version { fail Answer { status: 409, code: "stale_version" } }
  at
}

fn Model.set_limit(edit self, customer: Int, limit: Int) {
  var over = List<Int>()
  for gang in @gangs.filter(each => not each.is_printed) {
    for job in gang.plan.jobs {
      if @orders[job.0].customer == customer and @extra(job, gang.plan.percent, gang.run) > limit {
        over.push(job.0)
      }
    }
  }

  if not over.is_empty() {
    fail Answer { status: 409, code: "over_limit", named: over.sorted() }
  }

  @limits[customer - 1] = limit
}

// A printed job never changes, and any other on a sheet has to stay covered and within its limit.
fn Model.correct(edit self, job_id: Int, correction: Correction) {
  before = copy (@orders.get(job_id) else fail Answer { status: 404 })
  var after = copy before
  if correction.quantity is some(quantity) { after.quantity = quantity }
  if correction.title is some(title) { after.title = title }
  if after == before { return }

  for gang in @gangs {
    job = gang.plan.jobs.first_where(each => each.0 == job_id) else continue
    if gang.is_printed { fail Answer { status: 409, code: "sheet_printed" } }
    extra = @extra(job, gang.plan.percent, gang.run) + before.quantity - after.quantity
    if extra < 0 {
      fail Answer { status: 409, code: "run_too_short", named: [job_id] }
    }

    if extra > @limits[before.customer - 1] {
      fail Answer { status: 409, code: "over_limit", named: [job_id] }
    }
  }

  @orders[job_id] = after
}

fn Model.carry_out(edit self, request: Request, new_id: Int) -> Answer {
  match request {
    :plan(setup, plan) => {
      (layout, run) = @fill(none, setup, plan)
      gang = Gang { id: new_id, version: 1, setup, plan: layout, run }
      @gangs.push(gang)
      Answer { status: 201, sheet: @show_planned(gang, plan) }
    }
    :replan(seen, plan) => {
      at = @open(seen)
      (layout, run) = @fill(seen.id, @gangs[at].setup, plan)
      @gangs[at] = Gang { ..@gangs[at], version: seen.version + 1, plan: layout, run }
      Answer { status: 200, sheet: @show_planned(@gangs[at], plan) }
    }
    :print(seen) => {
      at = @open(seen)
      if @gangs[at].plan.jobs.is_empty() { fail Answer { status: 409, code: "sheet_empty" } }
      @gangs[at] = Gang { ..@gangs[at], version: seen.version + 1, is_printed: true }
      Answer { status: 200, sheet: @show(@gangs[at]) }
    }
    :discard(seen) => {
      at = @open(seen)
      _ = @gangs.remove(at)
      Answer { status: 204 }
    }
    :set_limit(customer, limit) => {
      @set_limit(customer, limit)
      Answer { status: 200 }
    }
    :cancel(job_id) => {
      if not @orders.has(job_id) { fail Answer { status: 404 } }
      if @place_of(job_id) is not none { fail Answer { status: 409, code: "job_committed" } }
      @orders.retain((id, _) => id != job_id)
      Answer { status: 204 }
    }
    :correct(job_id, correction) => {
      @correct(job_id, correction)
      Answer { status: 200 }
    }
  }
}

// The server chooses a new sheet's id, and that's all that the model takes from its answer.
pub fn Model.answer(edit self, request: Request, given: Answer) -> Answer {
  @carry_out(request, given.sheet?.id else 0) catch refusal { refusal }
}

fn Model.show(self, gang: Gang) -> Sheet {
  Sheet {
    id: gang.id,
    version: gang.version,
    is_printed: gang.is_printed,
    paper_id: gang.setup.paper_id,
    ink_ids: Set.of(gang.setup.ink_ids).keys().sorted(),
    spoilage_percent: gang.plan.percent,
    run_length: gang.run,
    empty_slots: sheet_slots - gang.plan.jobs.sum(job => job.1),
    jobs: gang.plan.jobs.sorted().map(job => {
      overrun = @extra(job, gang.plan.percent, gang.run)
      JobOnSheet { job_id: job.0, slots: job.1, copies: @orders[job.0].quantity + overrun, overrun }
    }),
  }
}

// The tests' shops have far too few jobs for filling to be cut short.
fn Model.show_planned(self, gang: Gang, plan: Plan) -> Sheet {
  Sheet { ..@show(gang), fill_cut_short: plan.fill_to_run.map(_ => false) }
}

fn Model.offers(self, gang: Gang) -> List<Offer> {
  var offers = List<Offer>()
  for job_id in @orders.keys().filter(id => @place_of(id) is none) {
    for slots in 1..=sheet_slots {
      added = Layout { ..gang.plan, jobs: gang.plan.jobs + [(job_id, slots)] }
      run_length = @judge(gang.id, gang.setup, added) catch _ { continue }
      offers.push(Offer { sheet_id: gang.id, job_id, slots, run_length })
    }
  }

  offers
}

pub fn Model.view(self) -> View {
  gangs = @gangs.sorted_by(gang => gang.id)
  View {
    limits: @limits,
    jobs: @orders.keys().map(id => {
      place = @place_of(id)
      Job {
        id,
        title: @orders[id].title,
        quantity: @orders[id].quantity,
        sheet_id: place.map(each => each.0),
        slots: place.map(each => each.1),
      }
    }),
    sheets: gangs.map(gang => @show(gang)),
    offers: gangs.filter(gang => not gang.is_printed).flat_map(gang => @offers(gang)),
  }
}

// ## The server

// Enters these customers and orders, and returns the model of a shop that has them.
pub fn set_up(staff: Shop, limits: [Int], orders: [Order]) -> Model {
  for limit in limits { _ = shop.add_customer(staff.sales, limit) }
  entered = Map.of(orders, order => {
    Setup { paper_id, ink_ids } = order.setup
    (shop.order(staff.sales, order.customer, order.quantity, paper_id, ink_ids).int_at("id"), order)
  })

  Model { limits, orders: entered, gangs: [] }
}

fn new_sheet(setup: Setup, plan: Plan) -> PlanRequest {
  shop.gang(
    sheet_slots,
    plan.jobs,
    spoilage: plan.percent,
    fill_to_run: plan.fill_to_run,
    setup: setup,
  )
}

fn new_plan(seen: Seen, plan: Plan) -> PlanRequest {
  shop.regang(
    seen.id,
    seen.version,
    plan.jobs,
    spoilage: plan.percent,
    fill_to_run: plan.fill_to_run,
  )
}

pub fn send(staff: Shop, request: Request) -> Reply {
  match request {
    :plan(setup, plan) => new_sheet(setup, plan).save(staff.planner)
    :replan(seen, plan) => new_plan(seen, plan).save(staff.planner)
    :print(seen) => shop.print(staff.planner, seen.id, seen.version)
    :discard(seen) => staff.planner.delete("/sheets/{seen.id}?version={seen.version}")
    :set_limit(customer, limit) =>
      staff.sales.patch("/customers/{customer}", json.object().put("overrun_limit", limit).finish())
    :cancel(job_id) => staff.sales.delete("/jobs/{job_id}")
    :correct(job_id, correction) => staff.sales.patch("/jobs/{job_id}", json.encode(correction))
  }
}

data NamedJob is Json { job_id: Int }
data Refusal is Json { code: Text = "", jobs: List<NamedJob> = [] }

pub fn answer_in(reply: Reply) -> Answer {
  status = reply.status()
  if status < 400 {
    return Answer { status, sheet: json.try_decode<Sheet>(reply.body) }
  }

  refusal = json.decode<Refusal>(reply.body)
  Answer { status, code: refusal.code, named: refusal.jobs.map(job => job.job_id) }
}

data Customer is Json { overrun_limit: Int }
data Listed is Json { id: Int }
data Fit is Json { slots: Int, run_length: Int }
data Candidate is Json { job_id: Int, options: List<Fit> }

fn items<T: Json + Owned>(staff: Shop, path: Str) -> List<T> {
  json.decode<List<T>>(staff.planner.get(path).json_at("items"))
}

pub fn look_at(staff: Shop) -> View {
  sheets = items<Listed>(staff, "/sheets")
    .map(listed => json.decode<Sheet>(staff.planner.get("/sheets/{listed.id}").body))

  var offers = List<Offer>()
  for sheet in sheets.filter(each => not each.is_printed) {
    for candidate in items<Candidate>(staff, "/sheets/{sheet.id}/candidates") {
      for fit in candidate.options {
        offers.push(Offer {
          sheet_id: sheet.id,
          job_id: candidate.job_id,
          slots: fit.slots,
          run_length: fit.run_length,
        })
      }
    }
  }

  limits = items<Customer>(staff, "/customers").map(customer => customer.overrun_limit)
  View { limits, jobs: items<Job>(staff, "/jobs"), sheets, offers }
}

// Sends a request to both, which have to give the same answer. A plan is previewed first.
// Returns its status.
pub fn Model.follow(edit self, staff: Shop, request: Request) -> Int {
  preview = match request {
    :plan(setup, plan) => some(new_sheet(setup, plan).preview(staff.planner))
    :replan(seen, plan) => some(new_plan(seen, plan).preview(staff.planner))
    else => none
  }

  reply = send(staff, request)
  if preview is some(shown) { shop.expect_preview_of(reply, shown) }

  given = answer_in(reply)
  expect given == @answer(request, given)
  given.status
}
