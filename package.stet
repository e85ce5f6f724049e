stet 55 sha384:26ddffcae810c9e652173bd82c143449b901fbec22662ef3d37be99e9c436ea6b13803723d2f2c6d0cbd96cded67af8a

// All that this program may access.
limits src/main.stet
  may listen on ($HOST or 127.0.0.1):($PORT or 8080)
  may connect to $DATABASE_URL

  // One file sees the text of ADMIN_TOKEN.
  only src/admin_token may use settings.Secret.expose

  // One file says which rows a statement can reach.
  only src/access may use server/tables
  nobody may use db.unchecked
  only src/tokens may use src/access.token_owner, src/access.accounts_to_seal
  only src/main may use src/tokens.seal_old_tokens

  // A route takes one of that file's callers, which check that the token hasn't ended.
  only src/access may use http.SignedIn.admit, http.Staff.admit, http.MaybeStaff.admit
  nobody may use verbs.HasRole.admit
