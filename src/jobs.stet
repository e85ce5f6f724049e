// Sales staff enter orders. Each is a job, which waits for a planner to put it on a sheet.
import error
import json { Json }
import sql { Row }
import server/db { Page, Tx }
import server/http { Created }
import server/row
import server/row_ids { Id }
import server/verbs { Verbs }
import ./access { Employee, Jobs, Sales }
import ./catalog { InkChoice }
import ./fields { Name, Paging }
import ./job_rows
import ./plans { Placement }
import ./refusals { is_refusal }
import ./runs { Quantity }
import ./sheet_rows { SheetRow }
import ./tokens

pub fn add_routes(edit router: http.Router<tokens.Token>) {
  router.read("GET /jobs", list_jobs)
  router.query("GET /jobs/:id", show_job)
  router.change("POST /jobs", add_job)
  router.change("PATCH /jobs/:id", correct_job)
  router.change("DELETE /jobs/:id", cancel_job)
}

// `sheet_id` and `slots` are none while it's waiting.
data Job is Row {
  id: Id<Jobs>,
  customer_id: Int,
  title: Text,
  quantity: Quantity,
  paper_id: Int,
  ink_ids: List<Int>,
  sheet_id: Int?,
  slots: Int?,
}

Job is Json { writes_null = true }

data Filter is http.Query { customer_id: Int? = none, waiting: Bool? = none }

fn list_jobs(_: Employee, filter: Filter, paging: Paging) -> Page<Job> {
  var rows = access.jobs()
  if filter.customer_id is some(id) { rows = rows.where("customer_id = {id}") }
  if filter.waiting is some(is_waiting) {
    rows = rows.where(if is_waiting { "sheet_id is null" } else { "sheet_id is not null" })
  }

  db.page<Job>(rows, "id", paging.page())
}

fn find_job(edit tx: Tx, id: Int) -> Job { error.found(tx.find<Job>(access.jobs(), id)) }

fn show_job(_: Employee, edit tx: Tx, id: Int) -> Job { find_job(edit tx, id) }

data NewJob is Json {
  customer_id: Int,
  title: Name,
  quantity: Quantity,
  paper_id: Int,
  ink_ids: InkChoice,
}

fn add_job(sales: Sales, edit tx: Tx, new: NewJob) -> Created<Job> {
  customer = tx.one<Int>("select id from {access.customers()} where id = {new.customer_id}")
  customer_id = error.check_field("customer_id", customer, "isn't a known customer")
  setup = catalog.find_setup(edit tx, new.paper_id, new.ink_ids)

  Created(row.required(tx.execute_one<Job>("""
    insert into {access.jobs_to_order(sales)} (customer_id, title, quantity, paper_id, ink_ids)
    values ({customer_id}, {new.title}, {new.quantity}, {setup.paper_id}, {setup.ink_ids}::int8[])
    returning *
    """)))
}

// A field that's left out stays as it is.
data Correction { title: Name?, quantity: Quantity? }
Correction is Json { null_is_none = false }

fn correct_job(sales: Sales, edit tx: Tx, id: Int, correction: Correction) -> Job {
  claim before access.save_correction(_, _, saved_id, title, quantity) {
    saved_id == id and any find_job(_, found_id) returned found {
      found_id == id
        and title == (correction.title else found.title)
        and quantity == (correction.quantity else found.quantity)
    }
  }

  // Nothing is saved that would alter a printed job, or leave an order short or over its limit.
  claim before access.save_correction(_, _, _, _, quantity) {
    every find_job returned found {
      if found.sheet_id is some(sheet_id) {
        any sheet_rows.find_unprinted(_, found_id) returned sheet {
          found_id == sheet_id and any job_rows.placement(_, job_id) returned placed {
            job_id == id and runs.suits(sheet.run_length, sheet.spoilage_percent, runs.Demand {
              ..placed.demand(),
              quantity,
            })
          }
        }
      }
    }
  }

  claim every sheet_rows.find_unprinted failed e { fails e }
  claim every check_quantity failed e { fails e }

  job = find_job(edit tx, id)
  corrected = Job {
    ..job,
    title: correction.title else job.title,
    quantity: correction.quantity else job.quantity,
  }

  // Even a printed job can be left as it is.
  if corrected == job { return job }

  if job.sheet_id is some(sheet_id) {
    sheet = sheet_rows.find_unprinted(edit tx, sheet_id)
    check_quantity(sheet, job_rows.placement(edit tx, id), corrected.quantity)
  }

  access.save_correction(sales, edit tx, id, corrected.title, corrected.quantity)
  find_job(edit tx, id)
}

// The sheet keeps its run and the job its slots, so those have to suit the new quantity.
fn check_quantity(sheet: SheetRow, placed: Placement, quantity: Quantity) {
  spec made = runs.yield_of(sheet.run_length, sheet.spoilage_percent, placed.slots)
  claim succeeds == (quantity <= made <= quantity + placed.job.overrun_limit)
  claim if fails error.Error(e) {
    is_refusal(e, 409, if made < quantity { "run_too_short" } else { "over_limit" })
      and refusals.names(e, [placed.job.id])
  }

  copies = runs.copies(sheet.run_length, sheet.spoilage_percent, placed.slots)
  if quantity > copies {
    fail refusals.naming(
      error.conflict("Sheet {sheet.id} only makes {copies} copies.", code: "run_too_short"),
      [placed.job.id],
    )
  }

  if copies > quantity + placed.job.overrun_limit {
    fail refusals.naming(
      error.conflict(
        "Sheet {sheet.id} makes {copies} copies, which would pass the overrun limit.",
        code: "over_limit",
      ),
      [placed.job.id],
    )
  }
}

fn cancel_job(sales: Sales, edit tx: Tx, id: Int) {
  if find_job(edit tx, id).sheet_id is some(sheet_id) {
    fail error.conflict("The job is on sheet {sheet_id}.", code: "job_committed")
  }

  tx.must_change("delete from {access.jobs_to_order(sales)} where id = {id}")
}
