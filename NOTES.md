# Notes

## Open questions about the spec
- Does anyone give ADMIN_TOKEN as a file in /run/secrets, or in the folder that STET_KEYS names? That
  was never documented, but it worked. Stet doesn't let a program see the characters of such a key, so
  to check them, the service now only reads the environment variable.
- Should a retry of a correction get 409 once the job's sheet is discarded? Its first reply shows a job
  and not a sheet, but has that sheet's id in `sheet_id`. The ticket leaves other retries as they were,
  so today it gets that reply.

## Rules that must always hold
1. Every order on a sheet is covered in full, after the expected spoilage.
2. No customer is planned more extra copies of an order than their overrun limit.
3. A plan is refused for its run length only if no run length suits every order, and the refusal
   names the jobs that conflict.
4. Jobs share a sheet only if their paper and inks match, and never take more slots than it has.
5. A job is never committed to two sheets, however many planners try at once, and a job that has
   been printed is never planned again.
6. A waiting job is offered for a sheet's empty slots exactly when adding it would be accepted.
7. Nobody gets in without a token. Only sales staff change customers and orders, and only planners
   change sheets.
8. A printed sheet never changes, and nor do its jobs.
9. Once a token is revoked or replaced, no work starts under it or under any token down its chain,
   even for a request that was already arriving, or a token that was being issued at that moment. No
   other token ends with it.
10. No paper is added whose name matches another paper's, nor an ink another ink's, however many
    admins try at once. README.md says when names match.
11. The slots that the service chooses keep every rule that a planner's own must, and no other choice
    for the open jobs gives a shorter run. A plan gets `no_slot_choice` only if no choice works.
12. Filling never drops a listed job or changes slots that the planner gave. If it adds a job, the run
    is at most `fill_to_run`.
13. Planners who fill at once get what they would one after another, and never `job_committed` for a
    job that they didn't list.
14. A preview changes nothing, and shows exactly what saving at that moment would.
15. A corrected order keeps its id, its place in line, and any sheet and slots. That sheet keeps its
    run length and version. Every later plan, preview, fill and list of candidates uses the new
    quantity.
16. A correction changes no other job, and one that's refused changes nothing.
17. A copy of the service accepts no token whose chain began with a different ADMIN_TOKEN from its own,
    and restarting with the same one signs nobody out. The database never holds ADMIN_TOKEN itself.
18. A retry never shows a sheet that has been discarded, and never does the work twice.

## Other rules
- An overrun limit is in copies, for each order. A customer with a limit of 50 and two orders may get
  50 extra of each.
- Overrun is counted after the expected spoilage. If fewer sheets spoil than the planner expected,
  the press makes more copies than the plan shows.
- A limit can't be lowered below what an unprinted sheet overruns. The refusal names the jobs, so
  that a planner can replan them first.
- Inks match only if they're the same set, in any order. A job with fewer inks than the sheet
  doesn't match.
- An admin keeps the accounts, papers and inks. An admin's own token can't act as sales staff or as a
  planner, though an admin can issue a token for such an account and use that.
- A request whose work has started when its token ends may still finish. It counts as coming first.
- Any planner may change any unprinted sheet. Its paper, inks and number of slots are fixed.
- A sheet may have no jobs. Its run length is then 0, and it can't be printed.
- A job is whole on one sheet. To move it, take it off the first. To change an order's customer,
  paper or inks, cancel it and enter another.
- A correction to a quantity that the sheet's run doesn't suit gets 409, so a planner has to take the
  job off first. A printed job's new title gets 409, as a new quantity does.
- A correction is refused for the first of these: a bad field, an unknown job, a printed sheet, and a
  quantity that the sheet's run doesn't suit. One that changes nothing gets 200, even for a printed job.
- A plan with several faults is refused for the first of these: a printed sheet, a stale version, a
  job that's listed twice, an unknown job, a committed job, a mismatch, too many slots, and last no
  run length or, if it lists an open job, no slot choice.
- `no_slot_choice` may name only jobs whose slots were given, if those conflict by themselves.
- A sheet's new plan has to have `jobs`, even with `fill_to_run`. An empty list takes every job off.
- Each candidate is judged by itself, and may lengthen the run. Two candidates may not suit each
  other, and being offered doesn't reserve a job.
- A retry under an `Idempotency-Key` gets the first reply for a day, even if its sheet or job has since
  been changed. Once a sheet is discarded, a retry of its save or of a replan gets 409 `already_done`,
  unless the reply was kept by a version from before that rule. So does a retry of an order or of a
  correction to it, once the job is canceled.
- A preview ignores an `Idempotency-Key`. It's worked out afresh each time, and doesn't use the key up.
- Customers, papers, inks and accounts are never deleted. Two customers may have the same name.
- A quantity is 1 to 1,000,000,000, and an overrun limit 0 to 1,000,000,000. A sheet has 1 to 1,000
  slots, a job or a sheet 1 to 32 inks, and a name or a title 1 to 200 characters. Spoilage is 0 to
  99.99 percent, with up to two decimals.
