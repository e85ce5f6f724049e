// Who is calling, and which rows they may reach. A statement takes each table from one of these
// functions, so a handler can only write to a table if it holds a caller of the right role.

import error
import json { Json }
import sql { Row }
import server/db { Tx }
import server/http { SignedIn, Staff }
import server/row_ids { Id }
import server/tables
import server/verbs
import ./tokens { Token, TokenOwner }

// ## Callers

// The library knows a role by its position here, and its `Staff` are the admins.
pub type Role = sales | planner | admin
pub Role is Json
pub Role is Row

// `tokens.sign_in` runs as a request's headers arrive, and the token may end before its handler
// starts. So each caller below looks again, in the handler's own transaction if it has one.
fn check_token(edit tx: Tx, by: SignedIn<Token>) {
  hash = by.id.hash else return
  own = Accounts.readable(by.owner())
  if tx.one<Int>("select id from {own} where token_hash = {hash}") is none {
    fail error.new(401, "The token has been revoked or replaced.")
  }
}

// Anyone who's signed in may read everything but the accounts.
pub check Employee {}

pub Employee is verbs.Caller<Token> {
  checks = ["token"]
  fn admit(take by: SignedIn<Token>, _given: (), edit tx: Tx) -> Employee {
    claim succeeds == (check_token(_, by) returned _)

    check_token(edit tx, by)
    Employee {}
  }
}

pub check Admin { staff: Staff<Token> }

pub Admin is verbs.Caller<Token> {
  checks = ["token"]
  fn admit(take by: Staff<Token>, _given: (), edit tx: Tx) -> Admin {
    claim succeeds == (check_token returned _)

    check_token(edit tx, http.caller_of_staff(by))
    Admin { staff: by }
  }
}

pub fn Admin.token(self) -> Token { @staff.id }

pub check Sales {}

pub Sales is verbs.Caller<Token> {
  checks = ["token", "sales"]
  fn admit(take by: SignedIn<Token>, _given: (), edit tx: Tx) -> Sales {
    claim succeeds == (by.role == Int(Role.sales) and check_token(_, by) returned _)
    claim if by.role == Int(Role.sales) { check_token called }

    if by.role != Int(Role.sales) { fail error.forbidden("Only sales staff may do that.") }
    check_token(edit tx, by)
    Sales {}
  }
}

pub check Planner {}

pub Planner is verbs.Caller<Token> {
  checks = ["token", "planner"]
  fn admit(take by: SignedIn<Token>, _given: (), edit tx: Tx) -> Planner {
    claim succeeds == (by.role == Int(Role.planner) and check_token(_, by) returned _)
    claim if by.role == Int(Role.planner) { check_token called }

    if by.role != Int(Role.planner) { fail error.forbidden("Only planners may do that.") }
    check_token(edit tx, by)
    Planner {}
  }
}

// ## Tables

pub type Accounts {}

Accounts is tables.OfMember {
  name = "account"
  member_column = "id"
  may_cross = ["issued_under"]
}

pub Accounts is row_ids.Table {
  Key = Int
  fn column() -> row_ids.Column { Accounts.whole().ids_in("id") }
}

pub fn accounts(admin: Admin) -> sql.Writable<Accounts, sql.Everyone> {
  // A token is issued under another account's. Only admins write that, and they see every account.
  tables.any_owner_references<Accounts>()
  Accounts.whole().for_staff(admin.staff)
}

// Signing in and upgrading have no caller. package.stet keeps these two to tokens.stet.
pub fn token_owner(hash: [u8; 32]) -> TokenOwner? {
  Accounts.whole().find_by_token<TokenOwner>("token_hash", hash)
}

pub fn accounts_to_seal() -> sql.Writable<Accounts, sql.Everyone> { Accounts.whole().shared() }

pub type Papers {}
Papers is tables.Shared { name = "paper" }

pub Papers is row_ids.Table {
  Key = Int
  fn column() -> row_ids.Column { Papers.whole().ids_in("id") }
}

pub fn papers() -> sql.Rows<Papers> { Papers.rows().read_only() }
pub fn papers_to_change(_: Admin) -> sql.Writable<Papers, sql.Everyone> { Papers.rows() }

pub type Inks {}
Inks is tables.Shared { name = "ink" }

pub Inks is row_ids.Table {
  Key = Int
  fn column() -> row_ids.Column { Inks.whole().ids_in("id") }
}

pub fn inks() -> sql.Rows<Inks> { Inks.rows().read_only() }
pub fn inks_to_change(_: Admin) -> sql.Writable<Inks, sql.Everyone> { Inks.rows() }

pub type Customers {}
Customers is tables.Shared { name = "customer" }

pub Customers is row_ids.Table {
  Key = Int
  fn column() -> row_ids.Column { Customers.whole().ids_in("id") }
}

pub fn customers() -> sql.Rows<Customers> { Customers.rows().read_only() }
pub fn customers_to_change(_: Sales) -> sql.Writable<Customers, sql.Everyone> { Customers.rows() }

pub type Jobs {}

Jobs is tables.Shared {
  name = "job"
  fixed = ["customer_id", "paper_id", "ink_ids"]
}

pub Jobs is row_ids.Table {
  Key = Int
  fn column() -> row_ids.Column { Jobs.whole().ids_in("id") }
}

pub fn jobs() -> sql.Rows<Jobs> { Jobs.rows().read_only() }
pub fn jobs_to_place(_: Planner) -> sql.Writable<Jobs, sql.Everyone> { Jobs.rows() }

// These rows don't let sales staff reach a job that's on a sheet, or put one there.
pub fn jobs_to_order(_: Sales) -> sql.Writable<Jobs, sql.Everyone> {
  Jobs.rows().restrict_to("sheet_id is null")
}

// A correction may be to a job on a sheet. Its statement is here, so that no sales route is given
// rows with which it could move one.
pub fn save_correction(_: Sales, edit tx: Tx, id: Int, title: Str, quantity: Int) {
  tx.must_change("update {Jobs.rows()} set title = {title}, quantity = {quantity} where id = {id}")
}

pub type Sheets {}

Sheets is tables.Shared {
  name = "sheet"
  fixed = ["paper_id", "ink_ids", "slots"]
}

pub Sheets is row_ids.Table {
  Key = Int
  fn column() -> row_ids.Column { Sheets.whole().ids_in("id") }
}

pub fn sheets() -> sql.Rows<Sheets> { Sheets.rows().read_only() }

// These two give the same rows, but have to stay apart. The claims in main.stet tell by which one a
// transaction called whether it added its sheet, or had to check an existing one first.
pub fn sheets_to_add(_: Planner) -> sql.Writable<Sheets, sql.Everyone> { Sheets.rows() }
pub fn sheets_to_change(_: Planner) -> sql.Writable<Sheets, sql.Everyone> { Sheets.rows() }
