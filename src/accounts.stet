// Admins add accounts, and hand out their tokens.
import error
import json { Json }
import sql { Row }
import server/auth
import server/db { Page, Tx }
import server/http { Created }
import server/row
import server/row_ids { Id }
import server/verbs { Verbs }
import ./access { Accounts, Admin, Role }
import ./fields { Name, Paging }

pub fn add_routes(edit router: http.Router<access.Token>) {
  router.read("GET /accounts", list_accounts)
  router.change("POST /accounts", add_account)

  // A token is never stored, so a retry can't be sent the same one. It gets a new one.
  router.change("POST /accounts/:id/token", replace_token, key: :ignored)
  router.change("DELETE /accounts/:id/token", revoke_token)
}

data NewAccount is Json { name: Name, role: Role }
data Account is Json, Row { id: Id<Accounts>, name: Text, role: Role }

fn add_account(admin: Admin, edit tx: Tx, new: NewAccount) -> Created<Account> {
  Created(row.required(tx.execute_one<Account>("""
    insert into {access.accounts(admin)} (name, role) values ({new.name}, {new.role}) returning *
    """)))
}

fn list_accounts(admin: Admin, paging: Paging) -> Page<Account> {
  db.page<Account>(access.accounts(admin), "id", paging.page())
}

// The account's last token stops working, and so does every token down its chain.
fn replace_token(admin: Admin, edit tx: Tx, id: Int) -> http.Response {
  check_not_fixed(id)
  caller = admin.token()
  below = accounts_below(admin, edit tx, id)
  if below.has(caller.account_id) {
    fail error.conflict(
      "That token is further up your own chain, so a new one from you would end at once.",
      code: "own_issuer",
    )
  }

  end_tokens(admin, edit tx, below)

  // An admin's own new token takes the old one's place in the chain.
  token = auth.new_token()
  var changes: sql.Assign<Accounts, sql.Everyone> = "token_hash = {token.hash}"
  changes.add("token_seal = {access.seal(caller.root, token.hash)}")
  if id != caller.account_id { changes.add("issued_under = {caller.hash}") }
  tx.must_change("update {access.accounts(admin)} set {changes} where id = {id}")
  http.json_with_token(201, "token", token)
}

fn revoke_token(admin: Admin, edit tx: Tx, id: Int) {
  check_not_fixed(id)
  end_tokens(admin, edit tx, accounts_below(admin, edit tx, id))
  tx.must_change("""
    update {access.accounts(admin)} set token_hash = null, token_seal = null, issued_under = null
    where id = {id}
    """)
}

fn check_not_fixed(id: Int) {
  if id == access.admin_id {
    fail error.conflict(
      "That account's token is fixed. To end it, change the ADMIN_TOKEN setting.",
      code: "fixed_token",
    )
  }
}

// The accounts whose tokens were issued under this account's, or under one of those, and so on.
fn accounts_below(admin: Admin, edit tx: Tx, id: Int) -> List<Int> {
  accounts = access.accounts(admin)
  tx.all<Int>("""
    with recursive chain as (
      select id, token_hash from {accounts} where id = {id}
      union
      select issued.id, issued.token_hash
      from chain join {accounts} issued on issued.issued_under = chain.token_hash)
    select id from chain where id <> {id}
    """)
}

fn end_tokens(admin: Admin, edit tx: Tx, ids: [Int]) {
  tx.execute("""
    update {access.accounts(admin)} set token_hash = null, token_seal = null, issued_under = null
    where id = any({ids})
    """)
}
