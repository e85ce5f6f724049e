// Which waiting jobs, of any customer, could fill a sheet's empty slots.
import json { Json }
import server/db { Page, Tx }
import server/http
import server/verbs { Verbs }
import ./access { Planner }
import ./job_rows
import ./plans { Fit }
import ./sheet_rows
import ./tokens

pub fn add_routes(edit router: http.Router<tokens.Token>) {
  router.query("GET /sheets/:id/candidates", list_candidates)
}

type PageSize = Int where 1 <= it <= 100

// `after` is a job's id.
data Wanted is http.Query { after: Int = 0, limit: PageSize = 100 }

data Candidate is Json { job_id: Int, quantity: Int, options: List<Fit> }

fn list_candidates(_: Planner, edit tx: Tx, id: Int, wanted: Wanted) -> Page<Candidate> {
  // However many jobs are waiting, a request only does so much work.
  claim job_rows.oldest_waiting.calls.size <= 1 and plans.Room.fits.calls.size <= 2000

  sheet = sheet_rows.find_unprinted(edit tx, id).sheet()
  room = plans.room_on(sheet, job_rows.placements(edit tx, id))
  var page = Page<Candidate> { items: [], next: none }
  if room.is_full() { return page }

  waiting = job_rows.oldest_waiting(edit tx, sheet.setup, "id > {wanted.after}")
  var after = wanted.after
  for job in waiting.jobs {
    options = room.fits(job)
    if not options.is_empty() {
      if page.items.size == wanted.limit { return Page { ..page, next: "{after}" } }
      page.items.push(Candidate { job_id: job.id, quantity: job.quantity, options })
    }

    after = job.id
  }

  if waiting.has_more { page.next = "{after}" }
  page
}
