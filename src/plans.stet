// Whether a set of jobs may share a sheet, and for how long a run.
must not panic

import sql { Row }
import ./catalog { Setup }
import ./runs { Demand, OverrunLimit, Quantity, RunLength, Slots, Spoilage, suits }

pub data Sheet { id: Int, setup: Setup, slots: Slots, spoilage: Spoilage }

// `overrun_limit` is the customer's, and `sheet_id` is none while the job is waiting.
pub data Job {
  id: Int,
  setup: Setup,
  quantity: Quantity,
  overrun_limit: OverrunLimit,
  sheet_id: Int?,
}

pub Job is Row

pub data Placement { job: Job, slots: Slots }
pub Placement is Row

pub fn Placement.demand(self) -> Demand {
  Demand { quantity: @job.quantity, overrun_limit: @job.overrun_limit, slots: @slots }
}

// Each list has the jobs at fault.
pub type Refusal =
  | taken(List<Placement>)
  | mismatched(List<Placement>)
  | too_many_slots
  | no_run_length(List<Placement>)

// ## The rules, as the claims state them

spec fn is_free_for(job: Job, sheet: Sheet) -> Bool {
  job.sheet_id is none or job.sheet_id == sheet.id
}

spec fn matches(job: Job, sheet: Sheet) -> Bool {
  job.setup.paper_id == sheet.setup.paper_id and job.setup.ink_ids == sheet.setup.ink_ids
}

spec fn may_share(sheet: Sheet, placements: [Placement]) -> Bool {
  placements.sum(placed => placed.slots) <= sheet.slots and every placed in placements {
    is_free_for(placed.job, sheet) and matches(placed.job, sheet)
  }
}

spec fn suits_all(run: Int, sheet: Sheet, placements: [Placement]) -> Bool {
  run >= 0 and every placed in placements {
    placed.job.quantity
      <= runs.yield_of(run, sheet.spoilage, placed.slots)
      <= placed.job.quantity + placed.job.overrun_limit
  }
}

spec fn conflicting(placements: [Placement], spoilage: Spoilage) -> [Placement] {
  demands = placements.map(placed => placed.demand())
  placements.filter(placed => runs.is_in_conflict(placed.demand(), demands, spoilage))
}

// ## Checking a plan

// Returns the shortest run for these jobs on this sheet, or fails with a Refusal.
pub fn run_length(sheet: Sheet, placements: [Placement]) -> RunLength {
  require placements.size <= 1000
  claim if succeeds {
    may_share(sheet, placements) and suits_all(result, sheet, placements)
  }

  // A plan that can work is never refused.
  claim every run: Int {
    if may_share(sheet, placements) and suits_all(run, sheet, placements) {
      succeeds and result <= run
    }
  }

  // A refusal for the run length names exactly the jobs that conflict, and there's at least one.
  claim if fails Refusal.no_run_length(named) {
    not named.is_empty() and named == conflicting(placements, sheet.spoilage)
  }

  proof runs.some_job_is_to_blame(placements.map(placed => placed.demand()), sheet.spoilage)
  taken = placements.filter(placed => placed.job.sheet_id is some(id) and id != sheet.id)
  if not taken.is_empty() { fail Refusal.taken(taken) }

  mismatched = placements.filter(placed => placed.job.setup != sheet.setup)
  if not mismatched.is_empty() { fail Refusal.mismatched(mismatched) }

  if placements.sum(placed => placed.slots) > sheet.slots { fail Refusal.too_many_slots }

  runs.run_length(placements.map(placed => placed.demand()), sheet.spoilage)
    else fail Refusal.no_run_length(in_conflict(placements, sheet.spoilage))
}

fn in_conflict(placements: [Placement], spoilage: Spoilage) -> List<Placement> {
  claim result == conflicting(placements, spoilage)

  is_named = runs.conflicts(placements.map(placed => placed.demand()), spoilage)
  var named = List<Placement>()
  for at, placed in placements {
    if is_named[at] { named.push(placed) }
  }

  named
}
