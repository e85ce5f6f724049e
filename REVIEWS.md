# Reviews

## 2027-01-07, of 18ee4c0: no bug found

Read all of the program, and tried the built server on Postgres:
- **Answers.** 3,200 random plans against a separate model, with up to 100 slots, 20 jobs and a billion
  copies. The runs, chosen slots, filling, jobs named by `no_slot_choice`, previews and paged
  candidates all agreed, as did 2,050 corrections, most at the edge of what the sheet allows.
- **Odd input.** NUL, invisible and look-alike names, repeated and unknown fields, nulls, numbers at and
  past their limits, and bad cursors. None got a 500.
- **Strangers and repeats.** No token, the wrong role, and a token that ended while the body was
  arriving. Repeats under an `Idempotency-Key`, and eight at once on two servers.
- **Many callers.** Up to 8 sales staff and 8 planners on two servers, for 90 seconds of orders,
  corrections, limits, fills and printing. None got a 5xx, and no order ended short or over its limit.
- **Restarts.** Four kills of the server, and four of its database connections, among 3,221 orders that
  were retried under keys. Each was saved exactly once.
- **Size.** 16 planners who each filled 1,000 slots at once took 5 seconds in all. With 100,000 printed
  jobs, lists and changes of limit took under half a second.

### For the owner to decide
Each was seen, and follows from README.md or NOTES.md, but could hurt a user. The worst is first.

1. **Changing a leaked ADMIN_TOKEN doesn't shut out whoever had it.** Make an admin with it, change the
   setting and restart. The old token gets 401, but that admin still works, and still issues tokens.
   Each such account has to be revoked by hand, and `GET /accounts` doesn't show who issued a token.
2. **Ten more copies can still need a planner,** which the ticket set out to end. A job for 1,000 on 2
   slots, at 5% spoilage, has a run of 527. Correcting it to 1,010 gets 409 `run_too_short`. The job
   that sets a run has next to no spare copies, so this will be common. Once it was taken off to be
   corrected, another planner's fill took it, and the correction got 409 again. This is the first open
   question in NOTES.md.
3. **An admin who renews their own token signs out everyone that they gave one to.** If that reply is
   lost, the retry gets 401, so the admin is locked out as well, until another admin helps.
4. **Filling doesn't say when it stopped at 2,000 jobs.** Behind 2,000 waiting jobs that don't fit, an
   order for 100 that did was left off. The preview was 200 with an empty sheet, just as if none fitted.
5. **An admin can act as anyone by issuing them a token.** With a new token for a sales account, an
   admin raised a customer's overrun limit. NOTES.md's rule that an admin can't act as sales staff or
   as a planner only holds for the admin's own token.
6. **A printed job's mistyped title can never be corrected.** It gets 409 `sheet_printed`. This is the
   second open question in NOTES.md.
