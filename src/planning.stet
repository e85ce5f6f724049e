// Works out the plan that a planner's request comes to. It finds the jobs, has choices.stet decide,
// and turns any refusal into the reply's error. It only reads, so saving and previewing share it.
import error
import format { Flat }
import json { Json }
import server/db { Tx }
import ./choices { Entry, Plan }
import ./job_rows { oldest_waiting }
import ./plans { Job, Sheet }
import ./refusals { is_refusal, of_plan }
import ./runs { Slots }
import ./sheet_views { Planned }

// A job without `slots` is open, and the service chooses them.
pub data Share is Json { job_id: Int, slots: Slots? }
pub type Shares = List<Share> where it.size <= 1000

// The longest run that a planner will accept to get waiting jobs on as well.
pub type FillToRun = Int where 1 <= it <= 1_000_000_000

// `fill_cut_short` is none unless the request asked for filling.
pub data Outcome { plan: Plan, fill_cut_short: Bool? }

pub fn Outcome.shown_as<View>(self, take view: View) -> Planned<View> {
  Planned { sheet: Flat(view), fill_cut_short: @fill_cut_short }
}

// Returns the plan, or fails with its refusal.
pub fn work_out(edit tx: Tx, sheet: Sheet, shares: Shares, fill_to_run: FillToRun?) -> Outcome {
  // The jobs are found first, so an unknown one is reported before any other fault in them.
  claim before choices.decide(judged, listed) {
    judged == sheet and (fill_to_run is not none or find_entries(_, shares) returned listed)
  }

  claim before with_filling(_, filled, listed, longest_run) {
    filled == sheet and find_entries(_, shares) returned listed and fill_to_run == longest_run
  }

  // The outcome is the one that was asked for, and the rules have accepted its plan.
  claim if succeeds {
    plans.run_length(sheet, result.plan.placements) returned result.plan.run_length
      and match fill_to_run {
        none => choices.decide returned result.plan and result.fill_cut_short is none
        some(_) => with_filling returned result
      }
  }

  // Whichever step refuses, that's the reply, and nothing else makes it fail.
  claim every pair_up failed e { fails e }
  claim every choices.decide failed refusal {
    fails error.Error(e) and e == of_plan(refusal, sheet)
  }

  claim every plans.run_length failed refusal {
    fails error.Error(e) and e == of_plan(refusal, sheet)
  }

  claim if fails {
    find_entries failed _ or oldest_waiting failed _ or choices.decide failed _
  }

  listed = find_entries(edit tx, shares)
  match fill_to_run {
    none => Outcome { plan: choices.decide(sheet, listed), fill_cut_short: none }
    some(longest_run) => with_filling(edit tx, sheet, listed, longest_run)
  } catch plans.Refusal(refusal) {
    fail of_plan(refusal, sheet)
  }
}

// The listed jobs, and what can be added of the waiting ones. Fails with a Refusal.
fn with_filling(edit tx: Tx, sheet: Sheet, listed: [Entry], longest_run: FillToRun) -> Outcome {
  claim before choices.fill(filled, entries, tried, run) {
    filled == sheet
      and entries == listed
      and run == longest_run
      and any oldest_waiting returned waiting { tried == waiting.jobs }
  }

  // Filling is said to be cut short exactly when it wasn't given every job that was found.
  claim if succeeds {
    choices.fill returned result.plan
      and result.fill_cut_short is not none
      and every oldest_waiting returned waiting { result.fill_cut_short == waiting.has_more }
  }

  listed_ids = listed.map(entry => entry.job.id)
  waiting = oldest_waiting(edit tx, sheet.setup, "id <> all({listed_ids})")
  plan = choices.fill(sheet, listed, waiting.jobs, longest_run)
  Outcome { plan, fill_cut_short: waiting.has_more }
}

// ## Finding the listed jobs

fn find_entries(edit tx: Tx, shares: Shares) -> List<Entry> {
  claim if succeeds { pair_up(shares, _) returned result }

  ids = shares.map(share => share.job_id)
  if Set.of(ids).size < ids.size {
    fail error.with_field(error.bad_request("A job is listed twice."), "jobs")
  }

  pair_up(shares, job_rows.find_all(edit tx, ids))
}

// Gives each share its job, from those that were found.
fn pair_up(shares: Shares, found: [Job]) -> List<Entry> {
  spec unknown = shares.map(share => share.job_id).filter(id => not found.any(job => job.id == id))
  claim never panics
  claim succeeds == unknown.is_empty()
  claim if fails error.Error(e) {
    is_refusal(e, 400, "unknown_job") and refusals.names(e, unknown)
  }

  claim if succeeds {
    result.size == shares.size and every at, entry in result {
      found.has(entry.job) and entry.job.id == shares[at].job_id and entry.slots == shares[at].slots
    }
  }

  jobs = Map.of(found, job => (job.id, job))
  missing = shares.map(share => share.job_id).filter(id => not jobs.has(id))
  if not missing.is_empty() {
    fail refusals.naming(error.bad_request("These jobs don't exist.", code: "unknown_job"), missing)
  }

  shares.map(share => Entry { job: jobs[share.job_id], slots: share.slots })
}
