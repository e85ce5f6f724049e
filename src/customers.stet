// Sales staff keep the customers, and their overrun limits.
import error
import json { Json }
import sql { Row }
import server/db { Page, Tx }
import server/http { Created }
import server/row
import server/row_ids { Id }
import server/verbs { Verbs }
import ./access { Customers, Employee, Sales }
import ./fields { Name, Paging }
import ./refusals
import ./runs { OverrunLimit, Quantity, RunLength, Slots, Spoilage }
import ./tokens

pub fn add_routes(edit router: http.Router<tokens.Token>) {
  router.read("GET /customers", list_customers)
  router.query("GET /customers/:id", show_customer)
  router.change("POST /customers", add_customer)
  router.change("PATCH /customers/:id", change_customer)
}

data Details is Json, Row { name: Name, overrun_limit: OverrunLimit }
data Customer is Json, Row { id: Id<Customers>, name: Text, overrun_limit: OverrunLimit }

fn list_customers(_: Employee, paging: Paging) -> Page<Customer> {
  db.page<Customer>(access.customers(), "id", paging.page())
}

fn show_customer(_: Employee, edit tx: Tx, id: Int) -> Customer {
  error.found(tx.find<Customer>(access.customers(), id))
}

fn add_customer(sales: Sales, edit tx: Tx, new: Details) -> Created<Customer> {
  Created(row.required(tx.execute_one<Customer>("""
    insert into {access.customers_to_change(sales)} (name, overrun_limit)
    values ({new.name}, {new.overrun_limit}) returning *
    """)))
}

fn change_customer(sales: Sales, edit tx: Tx, id: Int, patch: http.Patch<Details>) -> Customer {
  current = error.found(tx.one<Details>("select * from {access.customers()} where id = {id}"))
  new = patch.applied_to(current)
  if new.overrun_limit < current.overrun_limit {
    check_limit(planned_jobs(edit tx, id), new.overrun_limit)
  }

  row.required(tx.execute_one<Customer>("""
    update {access.customers_to_change(sales)}
    set name = {new.name}, overrun_limit = {new.overrun_limit} where id = {id} returning *
    """))
}

data PlannedJob is Row {
  id: Int,
  quantity: Quantity,
  slots: Slots,
  run_length: RunLength,
  spoilage_percent: Spoilage,
}

// The customer's jobs on sheets that have yet to be printed.
fn planned_jobs(edit tx: Tx, customer_id: Int) -> List<PlannedJob> {
  tx.all<PlannedJob>("""
    select job.id, quantity, job.slots, run_length, spoilage_percent
    from {access.jobs()} join {access.sheets()} on sheet.id = job.sheet_id
    where customer_id = {customer_id} and not is_printed and job.slots is not null order by job.id
    """)
}

// Fails if one of these would pass this limit. Only a planner can change its sheet's run.
fn check_limit(planned: [PlannedJob], limit: OverrunLimit) {
  spec too_many = planned.filter(
    job => runs.yield_of(job.run_length, job.spoilage_percent, job.slots) - job.quantity > limit
  )
  claim succeeds == too_many.is_empty()
  claim if fails error.Error(e) {
    refusals.is_refusal(e, 409, "over_limit") and refusals.names(e, too_many.map(job => job.id))
  }

  over = planned.filter(
    job => runs.copies(job.run_length, job.spoilage_percent, job.slots) > job.quantity + limit
  )
  if over.is_empty() { return }

  fail refusals.naming(
    error.conflict("These jobs are planned with more extra copies than that.", code: "over_limit"),
    over.map(job => job.id),
  )
}
