# Notes

## Rules that must always hold
1. Every order on a sheet is covered in full after the expected spoilage, and is planned no more extra
   copies than its customer's overrun limit, whoever chose its slots.
2. Jobs share a sheet only if their paper and inks match, and never take more slots than it has.
3. A plan gets `no_run_length` or `no_slot_choice` only if no run length suits every order, with any
   choice of slots for its open jobs. The refusal names the jobs that conflict.
4. No other choice of slots for a plan's open jobs gives a shorter run than the service's.
5. A job is never committed to two sheets, however many planners try at once. Planners who fill at
   once get what they would one after another, and never `job_committed` for a job that they didn't
   list.
6. A printed sheet never changes, and its jobs are never changed or planned again.
7. A waiting job is offered for a sheet's empty slots exactly when adding it would be accepted.
8. Filling never drops a listed job or changes slots that the planner gave. If it adds a job, the run
   is at most `fill_to_run`.
9. A preview changes nothing, and shows exactly what saving at that moment would.
10. A corrected order keeps its id, its place in line, and any sheet and slots. That sheet keeps its
    run length and version, and no other job changes. Every later plan, preview, fill and list of
    candidates uses the new quantity. A correction that's refused changes nothing.
11. A retry never shows a sheet that has been discarded, and never does the work twice.
12. No paper is added whose name matches another paper's, nor an ink another ink's, however many
    admins try at once. README.md says when names match.
13. Nobody gets in without a token. Only sales staff change customers and orders, and only planners
    change sheets.
14. Once a token is revoked or replaced, no work starts under it or under any token down its chain,
    even for a request that was already arriving, or a token that was being issued at that moment. No
    other token ends with it.
15. A copy of the service accepts no token whose chain began with a different ADMIN_TOKEN from its own,
    and restarting with the same one signs nobody out. The database never holds ADMIN_TOKEN itself.

## Other rules

### Orders
- An overrun limit is in copies, for each order. A customer with a limit of 50 and two orders may get
  50 extra of each.
- To change an order's customer, paper or inks, cancel it and enter another.
- A correction is refused for the first of these: a bad field, an unknown job, a printed sheet, and a
  quantity that the sheet's run doesn't suit. One that changes nothing gets 200, even for a printed job.

### Sheets
- Overrun is counted after the expected spoilage. If fewer sheets spoil, the press makes more copies
  than the plan shows, and a customer may get more than their limit. The reply doesn't warn of that.
- Inks match only if they're the same set, in any order. A job with fewer inks than the sheet
  doesn't match.
- Any planner may change any unprinted sheet. Its paper, inks and number of slots are fixed.
- A sheet may have no jobs. Its run length is then 0, and it can't be printed.
- A job is whole on one sheet. To move it, take it off the first.
- A sheet's new plan has to have `jobs`, even with `fill_to_run`. An empty list takes every job off.
- A plan with several faults is refused for the first of these: a printed sheet, a stale version, a
  job that's listed twice, an unknown job, a committed job, a mismatch, too many slots, and last no
  run length or, if it lists an open job, no slot choice.
- `no_slot_choice` may name only jobs whose slots were given, if those conflict by themselves.
- Each candidate is judged by itself, and may lengthen the run. Two candidates may not suit each
  other, and being offered doesn't reserve a job.

### Retries
- A first reply is kept for a day, and a retry gets it even if its sheet or job has since been changed.
- A correction's reply shows a job and not a sheet. So its retry gets that reply even once the job's
  sheet is discarded, with the old `sheet_id` and `slots`.
- A save's or a replan's reply that was kept by a version from before rule 11 is still repeated after
  its sheet is discarded.
- A preview ignores an `Idempotency-Key`. It's worked out afresh each time, and doesn't use the key up.

### Tokens
- ADMIN_TOKEN is plain text, and comes only from the environment. It isn't read from a file of secrets,
  and a `hex:` or `base64:` at its start is just part of the value.
- An admin's own token can't act as sales staff or as a planner. But an admin can act as anyone, by
  issuing a token for their account and using that.
- A request whose work has started when its token ends may still finish. It counts as coming first.

### Records and limits
- Customers, papers, inks and accounts are never deleted. Two customers may have the same name.
- A quantity is 1 to 1,000,000,000, and an overrun limit 0 to 1,000,000,000. A sheet has 1 to 1,000
  slots, a job or a sheet 1 to 32 inks, and a name or a title 1 to 200 characters. Spoilage is 0 to
  99.99 percent, with up to two decimals.
