// Sales staff keep the customers, and their overrun limits.
import error
import json { Json }
import sql { Row }
import server/db { Page, Tx }
import server/http { Created }
import server/row
import server/row_ids { Id }
import server/verbs { Verbs }
import ./access { Customers, Employee, Sales }
import ./fields { Name, Paging }
import ./runs { OverrunLimit }

pub fn add_routes(edit router: http.Router<Text>) {
  router.read("GET /customers", list_customers)
  router.query("GET /customers/:id", show_customer)
  router.change("POST /customers", add_customer)
  router.change("PATCH /customers/:id", change_customer)
}

data Details is Json, Row { name: Name, overrun_limit: OverrunLimit }
data Customer is Json, Row { id: Id<Customers>, name: Text, overrun_limit: OverrunLimit }

fn list_customers(_: Employee, paging: Paging) -> Page<Customer> {
  db.page<Customer>(access.customers(), "id", paging.page())
}

fn show_customer(_: Employee, edit tx: Tx, id: Int) -> Customer {
  error.found(tx.find<Customer>(access.customers(), id))
}

fn add_customer(sales: Sales, edit tx: Tx, new: Details) -> Created<Customer> {
  Created(row.required(tx.execute_one<Customer>("""
    insert into {access.customers_to_change(sales)} (name, overrun_limit)
    values ({new.name}, {new.overrun_limit}) returning *
    """)))
}

fn change_customer(sales: Sales, edit tx: Tx, id: Int, patch: http.Patch<Details>) -> Customer {
  current = error.found(tx.one<Details>("select * from {access.customers()} where id = {id}"))
  new = patch.applied_to(current)
  row.required(tx.execute_one<Customer>("""
    update {access.customers_to_change(sales)}
    set name = {new.name}, overrun_limit = {new.overrun_limit} where id = {id} returning *
    """))
}
