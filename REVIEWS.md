# Reviews

## 2027-01-07, of 18ee4c0: no bug found

Read all of the program, and tried the built server on Postgres:
- **Answers.** 3,200 random plans against a separate model, with up to 100 slots, 20 jobs and a billion
  copies. The runs, chosen slots, filling, jobs named by `no_slot_choice`, previews and paged
  candidates all agreed, as did 2,050 corrections, most at the edge of what the sheet allows.
- **Odd input.** NUL, invisible and look-alike names, repeated and unknown fields, nulls, numbers at and
  past their limits, and bad cursors. None got a 500.
- **Strangers and repeats.** No token, the wrong role, and a token that ended while the body was
  arriving. Repeats under an `Idempotency-Key`, and eight at once on two servers.
- **Many callers.** Up to 8 sales staff and 8 planners on two servers, for 90 seconds of orders,
  corrections, limits, fills and printing. None got a 5xx, and no order ended short or over its limit.
- **Restarts.** Four kills of the server, and four of its database connections, among 3,221 orders that
  were retried under keys. Each was saved exactly once.
- **Size.** 16 planners who each filled 1,000 slots at once took 5 seconds in all. With 100,000 printed
  jobs, lists and changes of limit took under half a second.

### For the owner to decide
Each was seen, and follows from README.md or NOTES.md, but could hurt a user. The worst is first.

1. **Changing a leaked ADMIN_TOKEN doesn't shut out whoever had it.** Make an admin with it, change the
   setting and restart. The old token gets 401, but that admin still works, and still issues tokens.
   Each such account has to be revoked by hand, and `GET /accounts` doesn't show who issued a token.
2. **Ten more copies can still need a planner,** which the ticket set out to end. A job for 1,000 on 2
   slots, at 5% spoilage, has a run of 527. Correcting it to 1,010 gets 409 `run_too_short`. The job
   that sets a run has next to no spare copies, so this will be common. Once it was taken off to be
   corrected, another planner's fill took it, and the correction got 409 again. This is the first open
   question in NOTES.md.
3. **An admin who renews their own token signs out everyone that they gave one to.** If that reply is
   lost, the retry gets 401, so the admin is locked out as well, until another admin helps.
4. **Filling doesn't say when it stopped at 2,000 jobs.** Behind 2,000 waiting jobs that don't fit, an
   order for 100 that did was left off. The preview was 200 with an empty sheet, just as if none fitted.
5. **An admin can act as anyone by issuing them a token.** With a new token for a sales account, an
   admin raised a customer's overrun limit. NOTES.md's rule that an admin can't act as sales staff or
   as a planner only holds for the admin's own token.
6. **A printed job's mistyped title can never be corrected.** It gets 409 `sheet_printed`. This is the
   second open question in NOTES.md.

## 2027-01-07, of 3f50b65: no bug found

The code is the same as above. Read all of it, and tried the built server where that review didn't:
- **Upgrades.** Filled databases with real builds of 632db09 and 94d7aa0, and started this one on them.
  Rows, accounts' tokens, cursors and keyed replies all carried over, account 1's stored token ended,
  and the old builds then refused to start. Eight servers also started at once on an empty database,
  and twelve first starts were killed, most of them while making the tables. Each came up whole.
- **A backup.** After `pg_dump` and `pg_restore`, the lists were the same, a chain of tokens still
  ended together, and the database still refused a change to a printed sheet.
- **A failing database.** Dropped its reply to about 100 commits. Under a key, each order, fill, replan,
  correction, printing, discard and cancellation happened once. Without one, the order got a 503 that
  says it may have been saved. An outage and a stall got 503, and the server recovered by itself.
- **A distant database,** up to 30 ms away. Up to 48 planners filled at once on two servers, and each
  got the jobs that they would have in turn. At 10 ms, fills against a steady stream of orders,
  corrections or new limits never failed, though with 8 planners going nonstop one took 9 seconds.
- **Keys.** One key across accounts, routes, bodies and a replaced token, and on a reply of 1,000 jobs.
  Twenty callers hung up during a large fill and retried on another server, and each made one sheet.
- **Input.** 25 ways to write a spoilage, odd bodies for `PATCH /customers/:id`, other content types,
  a cursor whose job was canceled, and README.md's example as it's written.
- **Size.** 800,000 printed jobs on 100,000 sheets, and a new limit for a customer with 60,000 jobs on
  unprinted sheets. No request took a second.

### For the owner to decide
These are in addition to the six above. Each was seen, and none breaks a rule in README.md or NOTES.md,
but could hurt a user. The worst is first.

7. **An admin from before the upgrade can come back after being dismissed.** On 94d7aa0, an admin made a
   second admin and kept its token. After the upgrade, revoking the first left the second working, and
   it gave the first a new token. README.md says that old tokens aren't in a chain, but its steps for
   upgrading don't say to replace them.
8. **A customer can get more than their limit if fewer sheets spoil.** An order for 1,000 with a limit of
   0, on 2 slots at 5% spoilage, gets a run of 527 and shows an `overrun` of 0. If none spoil, that's
   1,054 copies. Nothing in the reply says so.
9. **Printing can't be undone.** If the wrong sheet is marked, or the run is ruined, discarding it gets
   409 `sheet_printed`, and canceling its job gets 409 `job_committed`. The order has to be entered
   again, at the back of the line, and the first still shows as printed.
10. **One stock can still be entered twice, and that's permanent.** Beside "Silk 350", the same name with
    a narrow no-break space (U+202F), or ending in a zero-width space (U+200B), gets 201. Either can come
    from pasted text. Jobs on two such papers get 422 `mismatch`, and no route renames or removes a paper.
11. **A retry can report a sheet that's gone.** Save a sheet under a key, discard it, and retry. The reply
    is 201 with the job on that sheet, though the job is waiting. A canceled order's retry gets 409.
12. **`fill_to_run` doesn't limit the listed jobs.** With it at 100, a listed job for 1,000 on 1 slot at
    5% spoilage is accepted with a run of 1,053, and no warning.
13. **Two faults don't show at startup or in `/healthz`.** It answers 200 while the database is down and
    other requests get 503. An ADMIN_TOKEN that ends in a line feed, as one read from a file may, is
    accepted at startup, and the token then gets 401.
