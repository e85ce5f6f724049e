// Refusals that name the jobs at fault. They're ordinary errors with a list attached, which
// `respond` adds to the reply.
import error
import json { Json }
import server/http
import ./plans { Placement, Refusal, Sheet }
import ./runs

// In a conflict over the run length, a job also has the range that would suit it, if there's one.
data NamedJob is Json { job_id: Int, shortest_run: Int? = none, longest_run: Int? = none }
data Body is Json { error: Text, code: Text, jobs: List<NamedJob> }

const jobs_attachment: Str = "jobs"

fn with_jobs(take e: error.Error, jobs: [NamedJob]) -> error.Error {
  claim attached_jobs(result) == jobs  // They always read back, so `respond` never drops them.

  error.with_attachment(e, jobs_attachment, json.encode(jobs).into_bytes())
}

fn attached_jobs(e: error.Error) -> List<NamedJob>? {
  attached = try e.attachments().last_where(each => each.0 == jobs_attachment)
  json.try_decode<List<NamedJob>>(try attached.1.utf8())
}

// `respond` lists just these jobs, in this order.
pub spec fn names(e: error.Error, job_ids: [Int]) -> Bool {
  attached_jobs(e) is some(jobs) and jobs.map(job => job.job_id) == job_ids
}

pub spec fn is_refusal(e: error.Error, status: Int, code: Str) -> Bool {
  e.status == status and e.code == code
}

pub fn naming(take e: error.Error, job_ids: [Int]) -> error.Error {
  claim names(result, job_ids) and is_refusal(result, old e.status, old e.code)

  with_jobs(e, job_ids.map(job_id => NamedJob { job_id }))
}

pub fn of_plan(refusal: Refusal, sheet: Sheet) -> error.Error {
  claim match refusal {
    :taken(named) =>
      is_refusal(result, 409, "job_committed") and names(result, named.map(placed => placed.job.id))
    :mismatched(named) =>
      is_refusal(result, 422, "mismatch") and names(result, named.map(placed => placed.job.id))
    :too_many_slots => is_refusal(result, 422, "too_many_slots")
    :no_run_length(named) =>
      is_refusal(result, 422, "no_run_length") and names(result, named.map(placed => placed.job.id))
    :no_slot_choice(job_ids) => is_refusal(result, 422, "no_slot_choice") and names(result, job_ids)
  }

  claim if refusal is :no_run_length(named) {
    attached_jobs(result) == named.map(placed => with_range(placed, sheet))
  }

  match refusal {
    :taken(named) => naming(
      error.conflict("These jobs are committed to another sheet.", code: "job_committed"),
      named.map(placed => placed.job.id),
    )
    :mismatched(named) => naming(
      error.new(422, "These jobs don't have the sheet's paper and inks.", code: "mismatch"),
      named.map(placed => placed.job.id),
    )
    :too_many_slots =>
      error.new(422, "The sheet only has {sheet.slots} slots.", code: "too_many_slots")
    :no_run_length(named) => with_jobs(
      error.new(
        422,
        "No run length covers these jobs within their overrun limits.",
        code: "no_run_length",
      ),
      named.map(placed => with_range(placed, sheet)),
    )
    :no_slot_choice(job_ids) => naming(
      error.new(
        422,
        "No choice of slots covers these jobs within their overrun limits.",
        code: "no_slot_choice",
      ),
      job_ids,
    )
  }
}

fn with_range(placed: Placement, sheet: Sheet) -> NamedJob {
  claim result.job_id == placed.job.id

  // The range has just the runs that would suit the job.
  claim every run: Int {
    runs.suits(run, sheet.spoilage, placed.demand())
      == (result.shortest_run is some(low)
        and result.longest_run is some(high)
        and low <= run <= high)
  }

  window = runs.window(placed.demand(), sheet.spoilage)
  if window.is_empty() { return NamedJob { job_id: placed.job.id } }
  NamedJob { job_id: placed.job.id, shortest_run: window.shortest, longest_run: window.longest }
}

// Makes the response for every failure.
pub fn respond(request: http.Request, e: error.Error) -> http.Response {
  jobs = attached_jobs(e) else return http.json_errors(request, e)
  http.json(e.status, json.encode(Body { error: e.public_message(), code: e.client_code(), jobs }))
}
