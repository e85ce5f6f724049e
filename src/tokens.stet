// Signing in, and how tokens are issued and ended.
//
// ADMIN_TOKEN is a setting, and is account 1's token. Any other account may have one token, which
// was issued under ADMIN_TOKEN or under an admin's token. So tokens form chains, and the
// ADMIN_TOKEN that a chain began with is its `root`. The database has neither a token's text nor
// the root. An account's row has these, which are all null while it has no token:
//
// - `token_hash` is the SHA-256 of the token. Signing in finds the account by it.
// - `issued_under` is the `token_hash` of the token that asked for this one, or null if that was
//   ADMIN_TOKEN. Ending a token follows these down its chain, and ends those too.
// - `token_seal` is a hash of the root's hash and `token_hash` together. A copy of the server works
//   it out again from its own ADMIN_TOKEN, and refuses the token if the two differ. So changing the
//   setting shuts out every chain without writing anything, and putting it back lets them in again.
//
// A request's token is checked twice: by `sign_in` as its headers arrive, and by access.stet's
// callers as its handler starts.
import sha256
import sql { Row }
import client/new_token
import server/auth
import server/db { Tx }
import server/http
import ./access { Accounts, Admin, Role }
import ./admin_token { AdminToken }

// The first migration adds this account.
pub const admin_id = 1

// The token that a request came with. `hash` is none for ADMIN_TOKEN, which isn't stored.
pub type Token { pub readonly account_id: Int, pub readonly hash: [u8; 32]?, root: AdminToken }

// It covers the token's own hash, so one that an older build puts in the same row doesn't inherit
// the seal.
fn seal(root: AdminToken, hash: [u8; 32]) -> [u8; 32] { sha256.sha256(concat([root.hash, hash])) }

// ## Signing in

pub data TokenOwner is Row { id: Int, role: Role, token_seal: List<u8>? }

// `root` is this copy's own ADMIN_TOKEN.
pub fn sign_in(request: http.SignInRequest, root: AdminToken) -> auth.SignIn<Token> {
  auth.by_hash_with_id(
    request.bearer(),
    hash => {
      if sha256.constant_time_eq(hash, root.hash) {
        return :found(Token { account_id: admin_id, hash: none, root }, Int(Role.admin))
      }

      owner = access.token_owner(hash) else return :unknown
      stored = owner.token_seal else return :unknown
      if not sha256.constant_time_eq(stored, seal(root, hash)) { return :unknown }
      :found(Token { account_id: owner.id, hash, root }, Int(owner.role))
    },
    token => "{token.account_id}",
  )
}

// ## Issuing and ending

// The accounts whose tokens were issued under this account's, or under one of those, and so on.
pub fn accounts_below(admin: Admin, edit tx: Tx, id: Int) -> List<Int> {
  accounts = access.accounts(admin)
  tx.all<Int>("""
    with recursive chain as (
      select id, token_hash from {accounts} where id = {id}
      union
      select issued.id, issued.token_hash
      from chain join {accounts} issued on issued.issued_under = chain.token_hash)
    select id from chain where id <> {id}
    """)
}

// Gives the account a token from this admin, in place of any that it had. Those down the old one's
// chain have to have been ended.
pub fn issue(admin: Admin, edit tx: Tx, id: Int) -> new_token.NewToken {
  caller = admin.token()
  token = auth.new_token()
  var changes: sql.Assign<Accounts, sql.Everyone> = "token_hash = {token.hash}"
  changes.add("token_seal = {seal(caller.root, token.hash)}")

  // An admin's own new token takes the old one's place in the chain.
  if id != caller.account_id { changes.add("issued_under = {caller.hash}") }
  tx.must_change("update {access.accounts(admin)} set {changes} where id = {id}")
  token
}

// The statement that ends these accounts' tokens.
pub fn ending(admin: Admin, ids: [Int]) -> sql.Statement {
  """
    update {access.accounts(admin)} set token_hash = null, token_seal = null, issued_under = null
    where id = any({ids})
    """
}

// ## Upgrading

// A migration leaves an empty seal on each token from before there were any. The first start after
// that fills them all in, as `seal` would, so a later start finds none.
pub fn seal_old_tokens(root: AdminToken) {
  db.transaction(tx => tx.execute("""
    update {access.accounts_to_seal()} set token_seal = sha256({root.hash} || token_hash)
    where token_seal = ''
    """))
}
