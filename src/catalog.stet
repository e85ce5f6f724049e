// The shop's paper stocks and inks, which admins add. None is ever removed. A unique index in
// database.stet decides whether a name is taken, ignoring its case and spacing.
import error
import json { Json }
import sql { Row }
import server/db { Page, Tx }
import server/http { Created }
import server/row_ids { Id }
import server/verbs { Verbs }
import ./access { Admin, Employee, Inks, Papers }
import ./fields { Name, Paging }
import ./tokens

pub fn add_routes(edit router: http.Router<tokens.Token>) {
  router.read("GET /papers", list_papers)
  router.change("POST /papers", add_paper)
  router.read("GET /inks", list_inks)
  router.change("POST /inks", add_ink)
}

data NewEntry is Json { name: Name }
data Paper is Json, Row { id: Id<Papers>, name: Text }
data Ink is Json, Row { id: Id<Inks>, name: Text }

fn list_papers(_: Employee, paging: Paging) -> Page<Paper> {
  db.page<Paper>(access.papers(), "id", paging.page())
}

fn add_paper(admin: Admin, edit tx: Tx, new: NewEntry) -> Created<Paper> {
  added = tx.execute_one<Paper>("""
    insert into {access.papers_to_change(admin)} (name) values ({new.name})
    on conflict do nothing returning *
    """)
  Created(added else fail error.conflict("There's a paper of that name.", code: "name_taken"))
}

fn list_inks(_: Employee, paging: Paging) -> Page<Ink> {
  db.page<Ink>(access.inks(), "id", paging.page())
}

fn add_ink(admin: Admin, edit tx: Tx, new: NewEntry) -> Created<Ink> {
  added = tx.execute_one<Ink>("""
    insert into {access.inks_to_change(admin)} (name) values ({new.name})
    on conflict do nothing returning *
    """)
  Created(added else fail error.conflict("There's an ink of that name.", code: "name_taken"))
}

// The inks that a request names, in any order.
pub type InkChoice = List<Int> where 1 <= it.size <= 32, "must have 1 to 32 inks"

// What a press is loaded with. The inks are in ascending order with no repeats, so two setups are
// equal if they have the same paper and the same inks.
pub data Setup { paper_id: Int, ink_ids: List<Int> }
pub Setup is Row

// Fails with 400 unless the paper and the inks are all in the catalog.
pub fn find_setup(edit tx: Tx, paper_id: Int, inks: InkChoice) -> Setup {
  _ = error.check_field(
    "paper_id",
    tx.find<Paper>(access.papers(), paper_id),
    "isn't a known paper",
  )

  ink_ids = tx.all<Int>("select id from {access.inks()} where id = any({inks}) order by id")
  if not inks.all(id => ink_ids.has(id)) {
    fail error.with_field(error.bad_request("ink_ids has an unknown ink"), "ink_ids")
  }

  Setup { paper_id, ink_ids }
}
