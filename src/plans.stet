// Whether a set of jobs may share a sheet, for how long a run, and which other jobs could join
// them. choices.stet has chosen any open slots by then.
must not panic

import json { Json }
import sql { Row }
import ./catalog { Setup }
import ./runs { Demand, OverrunLimit, Quantity, RunLength, Slots, Spoilage, suits }

// `id` is none in the preview of a new sheet.
pub data Sheet { id: Int?, setup: Setup, slots: Slots, spoilage: Spoilage }

// `overrun_limit` is the customer's, and `sheet_id` is none while the job is waiting.
pub data Job {
  id: Int,
  setup: Setup,
  quantity: Quantity,
  overrun_limit: OverrunLimit,
  sheet_id: Int?,
}

pub Job is Row

// What the job would ask of a run, if it had this many slots.
pub fn Job.demand(self, slots: Slots) -> Demand {
  Demand { quantity: @quantity, overrun_limit: @overrun_limit, slots }
}

pub data Placement { job: Job, slots: Slots }
pub Placement is Row

pub fn Placement.demand(self) -> Demand { @job.demand(@slots) }

// Each list has the jobs at fault.
pub type Refusal =
  | taken(List<Placement>)
  | mismatched(List<Placement>)
  | too_many_slots
  | no_run_length(List<Placement>)
  | no_slot_choice(job_ids: List<Int>)

// ## The rules, as the claims state them

spec fn is_free_for(job: Job, sheet: Sheet) -> Bool {
  job.sheet_id is none or job.sheet_id == sheet.id
}

spec fn matches(job: Job, sheet: Sheet) -> Bool {
  job.setup.paper_id == sheet.setup.paper_id and job.setup.ink_ids == sheet.setup.ink_ids
}

pub spec fn may_share(sheet: Sheet, placements: [Placement]) -> Bool {
  placements.sum(placed => placed.slots) <= sheet.slots and every placed in placements {
    is_free_for(placed.job, sheet) and matches(placed.job, sheet)
  }
}

pub spec fn suits_all(run: Int, sheet: Sheet, placements: [Placement]) -> Bool {
  run >= 0 and every placed in placements {
    placed.job.quantity
      <= runs.yield_of(run, sheet.spoilage, placed.slots)
      <= placed.job.quantity + placed.job.overrun_limit
  }
}

spec fn is_shortest(run: Int, sheet: Sheet, placements: [Placement]) -> Bool {
  suits_all(run, sheet, placements)
    and every shorter in 0..run { not suits_all(shorter, sheet, placements) }
}

spec fn conflicting(placements: [Placement], spoilage: Spoilage) -> [Placement] {
  demands = placements.map(placed => placed.demand())
  placements.filter(placed => runs.is_in_conflict(placed.demand(), demands, spoilage))
}

// ## Checking a plan

// Returns the shortest run for these jobs on this sheet, or fails with a Refusal.
pub fn run_length(sheet: Sheet, placements: [Placement]) -> RunLength {
  require placements.size <= 1000
  claim if succeeds {
    may_share(sheet, placements) and suits_all(result, sheet, placements)
  }

  // A plan that can work is never refused.
  claim every run: Int {
    if may_share(sheet, placements) and suits_all(run, sheet, placements) {
      succeeds and result <= run
    }
  }

  // A refusal for the run length names exactly the jobs that conflict, and there's at least one.
  claim if fails Refusal.no_run_length(named) {
    not named.is_empty() and named == conflicting(placements, sheet.spoilage)
  }

  // A plan is refused for the first fault that it has, in the order of these four claims.
  spec are_free = every placed in placements { is_free_for(placed.job, sheet) }
  spec all_match = every placed in placements { matches(placed.job, sheet) }
  spec has_room = placements.sum(placed => placed.slots) <= sheet.slots
  claim (fails Refusal.taken(_)) == not are_free
  claim (fails Refusal.mismatched(_)) == (are_free and not all_match)
  claim (fails Refusal.too_many_slots) == (are_free and all_match and not has_room)
  claim (fails Refusal.no_run_length(_))
    == (may_share(sheet, placements) and not any run: Int { suits_all(run, sheet, placements) })

  // Every job with that fault is named, and no other, in the plan's order.
  claim if fails Refusal.taken(named) {
    named == placements.filter(placed => not is_free_for(placed.job, sheet))
  }

  claim if fails Refusal.mismatched(named) {
    named == placements.filter(placed => not matches(placed.job, sheet))
  }

  proof runs.some_job_is_to_blame(placements.map(placed => placed.demand()), sheet.spoilage)
  check_sharing(sheet, placements)
  runs.run_length(placements.map(placed => placed.demand()), sheet.spoilage)
    else fail Refusal.no_run_length(no_run_length_jobs(placements, sheet.spoilage))
}

// Fails with a Refusal if these jobs can't share this sheet, whatever the run.
pub fn check_sharing(sheet: Sheet, placements: [Placement]) {
  require placements.size <= 1000

  taken = placements.filter(placed => placed.job.sheet_id is some(id) and id != sheet.id)
  if not taken.is_empty() { fail Refusal.taken(taken) }

  mismatched = placements.filter(placed => placed.job.setup != sheet.setup)
  if not mismatched.is_empty() { fail Refusal.mismatched(mismatched) }

  if placements.sum(placed => placed.slots) > sheet.slots { fail Refusal.too_many_slots }
}

// The jobs that `no_run_length` names: each that no run suits even alone, and each that can't share
// a run with one of the rest.
fn no_run_length_jobs(placements: [Placement], spoilage: Spoilage) -> List<Placement> {
  claim result == conflicting(placements, spoilage)

  is_named = runs.conflicts(placements.map(placed => placed.demand()), spoilage)
  var named = List<Placement>()
  for at, placed in placements {
    if is_named[at] { named.push(placed) }
  }

  named
}

// ## Candidates for the empty slots

// What a sheet's jobs leave for another: some slots, and the run lengths that suit them all.
pub type Room { sheet: Sheet, empty_slots: Int, window: runs.Window } where empty_slots <= 1000

pub fn room_on(sheet: Sheet, placements: [Placement]) -> Room {
  require placements.size <= 1000

  Room {
    sheet,
    empty_slots: sheet.slots - placements.sum(placed => placed.slots),
    window: runs.shared_window(placements.map(placed => placed.demand()), sheet.spoilage),
  }
}

pub fn Room.is_full(self) -> Bool { @empty_slots <= 0 }

// One way to add a job, and the run length that the sheet would then have.
pub data Fit { slots: Slots, run_length: RunLength }
pub Fit is Json

fn Room.fit(self, job: Job, slots: Slots) -> Fit? {
  both = @window.overlap(runs.window(job.demand(slots), @sheet.spoilage))
  if both.is_empty() { none } else { Fit { slots, run_length: both.shortest } }
}

// Every way to add a waiting job, with the fewest slots first.
pub fn Room.fits(self, job: Job) -> List<Fit> {
  claim every fit: Fit {
    result.has(fit)
      == (job.sheet_id is none
        and matches(job, @sheet)
        and fit.slots <= @empty_slots
        and @fit(job, fit.slots) == fit)
  }

  var fits = List<Fit>()
  if job.sheet_id is not none or job.setup != @sheet.setup { return fits }
  for taken in 0..@empty_slots {
    if @fit(job, taken + 1) is some(fit) { fits.push(fit) }
  }

  fits
}

// A waiting job is offered some slots exactly when the plan with it added keeps the rules, and the
// offer has that plan's shortest run.
pub proof fn offers_are_good_plans(sheet: Sheet, placements: [Placement], job: Job, fit: Fit) {
  require placements.size <= 1000, may_share(sheet, placements), job.sheet_id is none

  spec added = placements + [Placement { job, slots: fit.slots }]
  claim room_on(sheet, placements).fits(job).has(fit)
    == (may_share(sheet, added) and is_shortest(fit.run_length, sheet, added))

  spec room = room_on(sheet, placements)
  spec both =
    room.window.overlap(runs.window(Placement { job, slots: fit.slots }.demand(), sheet.spoilage))
  prove added.sum(placed => placed.slots) == placements.sum(placed => placed.slots) + fit.slots
  prove both.has(fit.run_length) == suits_all(fit.run_length, sheet, added)
  prove both.has(both.shortest) == suits_all(both.shortest, sheet, added)
}
