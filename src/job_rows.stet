// Reads jobs from the database, in the form that plans.stet takes.
import sql { Row }
import server/db { Tx }
import server/row
import ./access
import ./catalog { Setup }
import ./plans { Job, Placement }

// A job has `slots` if it's on a sheet.
pub data JobRow is Row { job: Job, slots: Int? }

// Each job with its customer's overrun limit.
fn jobs() -> sql.Rows<JobRow> {
  """
    select job.id, paper_id, ink_ids, quantity, overrun_limit, sheet_id, slots
    from {access.jobs()} join {access.customers()} on customer.id = job.customer_id
    """
}

// Those of these jobs that exist, in any order.
pub fn find_all(edit tx: Tx, ids: [Int]) -> List<Job> {
  tx.all<Job>("select * from {jobs()} where id = any({ids})")
}

// ## Jobs on a sheet

pub fn placements(edit tx: Tx, sheet_id: Int) -> List<Placement> {
  tx.all<Placement>("select * from {jobs()} where sheet_id = {sheet_id} order by id")
}

// The job has to be on a sheet.
pub fn placement(edit tx: Tx, job_id: Int) -> Placement {
  row.required(
    tx.one<Placement>("select * from {jobs()} where id = {job_id} and sheet_id is not null")
  )
}

// ## Waiting jobs

// Whether a job fits a sheet is decided in Stet and not in SQL. So a fill, or a page of candidates,
// tries this many at most.
const max_tried = 2000

// The jobs to try, oldest first, and whether others are waiting behind them.
pub data Batch { jobs: List<Job>, has_more: Bool }

// The oldest waiting jobs that have this paper and these inks, and meet the condition.
pub fn oldest_waiting(edit tx: Tx, setup: Setup, condition: sql.Where<JobRow>) -> Batch {
  claim Tx.all<Job>.calls.size <= 1
  claim if succeeds {
    any Tx.all<Job> returned found {
      result.jobs == found.first_items(2000) and result.has_more == (found.size > 2000)
    }
  }

  waiting = jobs()
    .where("sheet_id is null and paper_id = {setup.paper_id} and ink_ids = {setup.ink_ids}::int8[]")
    .where(condition)

  // It reads one more than will be tried, to tell whether any are left.
  var found = tx.all<Job>("select * from {waiting} order by id limit {max_tried + 1}")
  has_more = found.size > max_tried
  found.truncate(max_tried)
  Batch { jobs: found, has_more }
}
