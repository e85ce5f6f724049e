// Admins add accounts, and hand out their tokens. tokens.stet says how those work.
import error
import json { Json }
import sql { Row }
import server/db { Page, Tx }
import server/http { Created }
import server/row
import server/row_ids { Id }
import server/verbs { Verbs }
import ./access { Accounts, Admin, Role }
import ./fields { Name, Paging }
import ./tokens

pub fn add_routes(edit router: http.Router<tokens.Token>) {
  router.read("GET /accounts", list_accounts)
  router.change("POST /accounts", add_account)

  // A token is never stored, so a retry can't be sent the same one. It gets a new one.
  router.change("POST /accounts/:id/token", issue_token, key: :ignored)
  router.change("DELETE /accounts/:id/token", revoke_token)
}

data NewAccount is Json { name: Name, role: Role }
data Account is Json, Row { id: Id<Accounts>, name: Text, role: Role }

fn add_account(admin: Admin, edit tx: Tx, new: NewAccount) -> Created<Account> {
  Created(row.required(tx.execute_one<Account>("""
    insert into {access.accounts(admin)} (name, role) values ({new.name}, {new.role}) returning *
    """)))
}

fn list_accounts(admin: Admin, paging: Paging) -> Page<Account> {
  db.page<Account>(access.accounts(admin), "id", paging.page())
}

// If the account already has a token, that stops working, and so does every token down its chain.
fn issue_token(admin: Admin, edit tx: Tx, id: Int) -> http.Response {
  check_not_fixed(id)
  below = tokens.accounts_below(admin, edit tx, id)
  if below.has(admin.token().account_id) {
    fail error.conflict(
      "That token is further up your own chain, so a new one from you would end at once.",
      code: "own_issuer",
    )
  }

  tx.execute(tokens.ending(admin, below))
  http.json_with_token(201, "token", tokens.issue(admin, edit tx, id))
}

fn revoke_token(admin: Admin, edit tx: Tx, id: Int) {
  check_not_fixed(id)
  below = tokens.accounts_below(admin, edit tx, id)
  tx.execute(tokens.ending(admin, below))
  tx.must_change(tokens.ending(admin, [id]))  // An unknown account gets 404.
}

fn check_not_fixed(id: Int) {
  if id == tokens.admin_id {
    fail error.conflict(
      "That account's token is fixed. To end it, change the ADMIN_TOKEN setting.",
      code: "fixed_token",
    )
  }
}
