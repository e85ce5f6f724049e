# Gang Run Sheet Planner

Print shops save money by *ganging* jobs, which means printing several customers' pieces side by side
on one sheet. This HTTP service, which keeps its data in Postgres, plans those sheets. Sales staff enter
the orders, planners choose which ones share a sheet, and the service works out how many sheets to print.

## How a run is worked out

Each order is a *job*, for some quantity on one paper with a set of inks. It's *waiting* until a planner
puts it on a sheet that has the same paper and inks. Each customer has an *overrun limit*, which is the
most extra copies of an order that they'll accept.

A sheet is divided into equal *slots*, and each job on it takes one or more. The *run* is how many times
the sheet is printed. The planner gives the *spoilage*, which is the percentage of the run that they
expect to be ruined, and the number of spoiled sheets is rounded up. Each good sheet gives a job one copy
for each slot that it has.

A run *suits* a job if it makes at least the quantity ordered, and at most that plus the overrun limit.
The service finds the shortest run that suits every job on the sheet. If there's none, it refuses the
plan and names the jobs that conflict.

## Planning a first sheet

You need Stet, Postgres 14 or later, and curl 7.82 or later. From the project's folder, this starts the
service on a development database of its own. ADMIN_TOKEN is the first admin's token.

    export ADMIN_TOKEN=$(openssl rand -hex 16)
    URL=http://127.0.0.1:8080
    stet run > service.log 2>&1 &
    until curl -s $URL/healthz; do sleep 1; done

The first build takes a minute or two, and the last line then prints `ok`. Run the rest in the same
shell. Its ids are those of an empty database.

First the admin adds Ann in sales and Pat the planner, and stocks a paper and an ink. Ann then enters a
customer who accepts 50 extra copies, and two orders, which become jobs 1 and 2.

```sh
get() { curl -s "$URL$2" -H "Authorization: Bearer $1"; echo; }
post() { curl -s "$URL$2" -H "Authorization: Bearer $1" --json "$3"; echo; }

post $ADMIN_TOKEN /accounts '{"name": "Ann", "role": "sales"}'
post $ADMIN_TOKEN /accounts '{"name": "Pat", "role": "planner"}'
ANN=$(post $ADMIN_TOKEN /accounts/2/token '' | cut -d'"' -f4)
PAT=$(post $ADMIN_TOKEN /accounts/3/token '' | cut -d'"' -f4)
post $ADMIN_TOKEN /papers '{"name": "Silk 350"}'
post $ADMIN_TOKEN /inks '{"name": "Black"}'

post $ANN /customers '{"name": "Acme", "overrun_limit": 50}'
post $ANN /jobs '{"customer_id": 1, "title": "Cards", "quantity": 1000, "paper_id": 1, "ink_ids": [1]}'
post $ANN /jobs '{"customer_id": 1, "title": "Tags", "quantity": 450, "paper_id": 1, "ink_ids": [1]}'
```

Pat tries giving each job two of a sheet's four slots. That's refused with 422, since a run long enough
for the cards would make far too many tags. The reply has the runs that would suit each job.

```sh
post $PAT /sheets '{"paper_id": 1, "ink_ids": [1], "slots": 4, "spoilage_percent": 5,
  "jobs": [{"job_id": 1, "slots": 2}, {"job_id": 2, "slots": 2}]}'
```
```json
{"error": "No run length covers these jobs within their overrun limits.", "code": "no_run_length",
 "jobs": [{"job_id": 1, "shortest_run": 527, "longest_run": 553},
          {"job_id": 2, "shortest_run": 237, "longest_run": 264}]}
```

So Pat saves a sheet with just the cards. Its run is 527, of which 27 spoil and 500 give two copies each.
It's sheet 2, since the refusal used up an id.

```sh
post $PAT /sheets '{"paper_id": 1, "ink_ids": [1], "slots": 4, "spoilage_percent": 5,
  "jobs": [{"job_id": 1, "slots": 2}]}'
```
```json
{"id": 2, "version": 1, "is_printed": false, "paper_id": 1, "ink_ids": [1], "slots": 4,
 "spoilage_percent": 5.00, "run_length": 527, "empty_slots": 2,
 "jobs": [{"job_id": 1, "slots": 2, "copies": 1000, "overrun": 0}]}
```

Pat asks which waiting jobs could use the empty slots. These are the sheet's *candidates*. The tags fit
on one slot, with the same run.

```sh
get $PAT /sheets/2/candidates
```
```json
{"items": [{"job_id": 2, "quantity": 450, "options": [{"slots": 1, "run_length": 527}]}]}
```

Pat can also leave the slots to the service, and let it add waiting jobs while the run stays within 600.
This request is a preview, so it saves nothing. Sending the same body to `PUT /sheets/2/plan` saves it.

```sh
post $PAT /sheets/2/preview '{"version": 1, "spoilage_percent": 5, "jobs": [{"job_id": 1}],
  "fill_to_run": 600}'
```
```json
{"paper_id": 1, "ink_ids": [1], "slots": 4, "spoilage_percent": 5.00, "run_length": 527,
 "empty_slots": 1,
 "jobs": [{"job_id": 1, "slots": 2, "copies": 1000, "overrun": 0},
          {"job_id": 2, "slots": 1, "copies": 500, "overrun": 50}],
 "fill_cut_short": false}
```

To stop the service, run `kill %1`.

## Choosing slots, filling and previewing

A job that leaves out `slots` is *open*. Open jobs get the slots that make the run as short as any
choice allows, and at that run, each gets the fewest that cover its order. The rest stay empty. Jobs
that give `slots` keep them. Once saved, chosen slots are like any others.

If no choice works, the plan gets `no_slot_choice`. To find the jobs to name, the service goes from
the last listed to the first, and drops each if no choice works for those that would remain.

`fill_to_run`, from 1 to 1,000,000,000, is the longest run that the planner will accept to get more
jobs on, spoiled sheets included.

- The listed jobs are judged first, as they would be without it. So **`fill_to_run` doesn't limit
  them.** If they alone need a longer run, the plan is accepted with nothing added, and no warning.
- The service then tries the unlisted waiting jobs with the sheet's paper and inks, oldest first, and
  **2,000 at most**. It adds each as an open job if the plan would then be accepted with a run of at
  most `fill_to_run`. All open jobs' slots are chosen afresh each time.
- A job that the request takes off the sheet isn't put back, and doesn't count toward the 2,000.
- The reply, saved or previewed, has `fill_cut_short`. It's true if more than 2,000 jobs that count were
  waiting, so that some weren't tried, even if the sheet is full. Other replies don't have that field.

A null for `slots` or `fill_to_run` counts as leaving it out.

A preview gives the refusal that saving would, or else 200 with the sheet that saving would show,
without `id`, `version` and `is_printed`. It changes nothing and reserves nothing.

## Printing

Saving a plan commits its jobs, so no other sheet can have them. Until the sheet is marked as printed, a
planner can give it a new plan or discard it. Each new plan, and printing, adds one to the sheet's
`version`. A planner sends the version that they saw, so nobody undoes another's work without knowing.

**Printing can't be undone,** even if the wrong sheet was marked or the run was ruined. The sheet can't
be discarded, and its jobs can't be canceled or planned again. To print such an order again, enter it
as a new one, which joins the back of the line. The first still shows as printed.

A customer's overrun limit can't be lowered below what an unprinted sheet overruns. The refusal names
the jobs, so that a planner can replan them first. Once the sheet is printed, it can be lowered.

## Correcting an order

Sales staff can change a job's quantity and title. It keeps its id, its place among the oldest, and any
sheet and slots. That sheet keeps its run length and its version, and shows the job's `overrun` against
the new quantity. Its run may then be longer than it needs, until it's next planned.

So a job on a sheet can only be given a quantity that the run still suits. With 500 copies planned and
a limit of 50, that's 450 to 500. More gets `run_too_short`, and fewer gets `over_limit`. The job that
sets a run has few spare copies or none, so even ten more will often be refused.

A planner then has to take the job off first. It still keeps its id and its place, but while it's
waiting, another planner's fill may take it before it's corrected.

Any change to a printed job gets `sheet_printed`, so a mistake in its title is there for good.

## Routes

Each takes `Authorization: Bearer TOKEN`, apart from `GET /healthz`. That gives 200 and `ok` while the
database answers, and 503 while it doesn't, within 10 seconds of either change. It may take about 4
seconds to reply, so give a monitor a longer timeout than that.

| Route | Who | Takes |
|-|-|-|
| `GET /accounts`, `POST /accounts` | admin | `name`, and `role`: `sales`, `planner` or `admin` |
| `POST /accounts/:id/token`, `DELETE /accounts/:id/token` | admin | Nothing. Either ends the account's last token, and every token down its chain |
| `POST /papers`, `POST /inks` | admin | `name` |
| `POST /customers`, `PATCH /customers/:id` | sales | `name`, `overrun_limit` |
| `POST /jobs` | sales | `customer_id`, `title`, `quantity`, `paper_id`, `ink_ids` |
| `PATCH /jobs/:id` | sales | `quantity`, `title` or both. Neither may be null |
| `DELETE /jobs/:id` | sales | Nothing. The job has to be waiting |
| `POST /sheets` | planner | `paper_id`, `ink_ids`, `slots`, `spoilage_percent`, an optional `fill_to_run`, and `jobs`, each with `job_id` and optional `slots` |
| `PUT /sheets/:id/plan` | planner | `version`, `spoilage_percent`, `jobs`, and an optional `fill_to_run`. Jobs that are left out go back to waiting |
| `POST /sheets/preview` | planner | The body of `POST /sheets` |
| `POST /sheets/:id/preview` | planner | The body of `PUT /sheets/:id/plan` |
| `POST /sheets/:id/print` | planner | `version`. The sheet is then final |
| `DELETE /sheets/:id` | planner | `?version=`. Its jobs go back to waiting |
| `GET /sheets/:id/candidates` | planner | Each job in the reply has `options`: the `slots` that it could take, and the `run_length` for each |
| `GET /papers`, `/inks`, `/customers`, `/jobs`, `/sheets` | anyone | For jobs, `?customer_id=` and `?waiting=true` |
| `GET /customers/:id`, `/jobs/:id`, `/sheets/:id` | anyone | |

A list has up to 100 `items`, oldest first. Pass `?limit=` with 1 to 100 for another size of page,
and its `next` as `?after=` for more. A page of candidates looks at up to 2,000 waiting jobs with the
sheet's paper and inks, so it may be short or even empty. The list only ends when there's no `next`.

A write can be retried safely under an `Idempotency-Key` header, apart from issuing a token. Each try
at that issues another, and ends the last. A retry gets the first reply, unless it's `already_done`
(below). Each account has its own keys. A refusal isn't kept, so a refused request can be sent again
under the same key.

A refusal has an `error` to read. These also have a `code`, and some list the `jobs` at fault:

| Status | Code | Why | Lists jobs |
|-|-|-|-|
| 400 | `unknown_job` | A plan has jobs that don't exist | yes |
| 409 | `job_committed` | A job is already on another sheet, or can't be canceled because it's on one | for a plan |
| 422 | `mismatch` | Jobs don't have the sheet's paper and inks | yes |
| 422 | `too_many_slots` | The jobs take more slots than the sheet has | |
| 422 | `no_run_length` | No run suits every job. Each has the `shortest_run` and `longest_run` that would suit it, unless none would | yes |
| 422 | `no_slot_choice` | The plan lists an open job, and no choice of slots works | yes |
| 409 | `over_limit` | A customer's new limit is below what an unprinted sheet will overrun, or a job's new quantity is too far below its copies | yes |
| 409 | `run_too_short` | A job's new quantity is more than its sheet makes of it | yes |
| 409 | `stale_version` | The sheet has changed since that `version` | |
| 409 | `sheet_printed` | The sheet, or the sheet of the job to be corrected, has been printed | |
| 409 | `sheet_empty` | The sheet to be printed has no jobs | |
| 409 | `already_done` | This is a retry, and the sheet that it saved or replanned has since been discarded, or the job that it entered or corrected has been canceled | |
| 409 | `key_reused` | The caller has already used this `Idempotency-Key` for a different request | |
| 409 | `fixed_token` | The token to be replaced or revoked is account 1's | |
| 409 | `own_issuer` | The token to be replaced is further up the caller's own chain | |
| 409 | `name_taken` | The name matches that of another paper, or of another ink | |

## Names of papers and inks

A new name gets 409 `name_taken` if it equals an existing one when the case of the letters A to Z is
ignored, and all spaces (U+0020), no-break spaces (U+00A0), tabs, carriage returns and line feeds are
left out. So "SILK350" matches "Silk 350". Any other difference makes another name, as in "Silk-350",
or "Écru" and "écru". Papers are compared with papers, and inks with inks.

So one stock can still be entered twice, as when a pasted name has a narrow no-break space (U+202F) or a
zero-width space (U+200B). Jobs on the two papers can't share a sheet, and no route renames or removes
a paper or an ink.

A name is stored and shown as it was typed. Look-alikes that an earlier version let in stay separate
and usable.

## Tokens

A token is issued *under* the token that asked for it. When a token is revoked or replaced, every
token issued under it ends too, and so on down the chain. Those accounts and their work stay, and
they can be given new tokens. Only how an account's present token was issued counts.

- An admin may replace their own token. The new one counts as issued under whatever the old one was,
  and any others issued under the old one end. So **renewing your own token signs out everyone that you
  gave one to.** If the reply is lost, a retry gets 401, and you need another admin to give you a token.
- An admin can't replace a token further up their own chain. They may revoke it, which ends their own.
- Account 1 has ADMIN_TOKEN alone, which only ends when that setting is changed. Both token routes
  refuse that account, and a token that an earlier version issued for it no longer works.
- Tokens from before the service recorded chains keep working, and count as issued under ADMIN_TOKEN.
  So they don't end with the token of the admin who really issued them.

**Changing ADMIN_TOKEN** ends every token issued under the old value, and all down their chains.
Accounts and work stay, and the new value can issue new tokens.

- Each copy goes by its own value. One with the new value never accepts such a token, even if it's
  issued later. But one that still has the old value does, and there its admins can still revoke or
  replace anyone's token. So after a leak, restart every copy.
- Putting an old value back makes its tokens work again, apart from any that have since been revoked or
  replaced, and those down their chains. The newer value's tokens then stop working. That undoes a
  mistyped setting, but **never put back a value that leaked,** or that you changed to shut someone out.
- The database never holds the value. It has hashes against which a guess could be checked, so choose
  the value at random.

## Running it in production

`stet release` builds the server as out/main. It needs Postgres 14 or later, and makes its own
tables. Any number of copies can share a database.

    export DATABASE_URL=postgres://user:password@localhost/gang_run
    export ADMIN_TOKEN=$(openssl rand -hex 16)    # only the first time
    out/main    # listens on 127.0.0.1:8080, unless HOST or PORT is set

**Keep ADMIN_TOKEN's value between starts, and give every copy the same one.** Changing it signs
everyone out (see Tokens). It's an environment variable, with 16 to 2,048 bytes of UTF-8. It can't
begin or end with a space, or have a control character such as a line feed or a tab, since no request
could send it. Given any other value, the service says why and exits with 2, before it touches the
database.

### Upgrading

- Stop the older copies as you upgrade. One from before tokens were tied to ADMIN_TOKEN would accept
  those of any value, and the tokens that it issued wouldn't work on a new copy. It won't start again
  afterward.
- The upgrade signs nobody out. Tokens from such a copy count as issued under the value that the
  upgraded service **first starts with**. So to end them, start it once with the old value, and then
  change that.
- **If any of your tokens are from before the service recorded chains, change ADMIN_TOKEN after
  upgrading.** Otherwise a dismissed admin can return through a token that they issued back then.

## What's proved, and what's only tested

The proofs are about the code that decides, for any sheet and jobs that it's given. For every rule
below, it's only tested that the SQL reads and writes the right rows, that a route passes on what was
asked for, and that the reply shows what was decided.

**Plans.** It's proved that an accepted plan covers every order after spoilage, passes nobody's overrun
limit, and has the shortest run that does. Its jobs match the sheet, fit in its slots and aren't on
another sheet. A plan that could keep those rules, with any choice of open slots, is never refused by
them. If it has no open job, a refusal gives its first fault and names exactly the jobs at fault. With
open jobs, the order of the faults and the jobs that are named are only tested.

**Choosing and filling.** It's proved that listed jobs stay on, with any slots that the planner gave.
Without filling, no other choice gives a shorter run, and no open job has a slot to spare. Filling is
refused only if the listed jobs would be, and if it adds a job, the run is at most `fill_to_run`. It's
reported as cut short exactly when over 2,000 jobs were found. That it adds each job that it can, oldest
first, and chooses the best slots for them, is only tested.

**Candidates.** It's proved that a job's `options` are exactly the ways that it could be added, each
with its shortest run, and that a request tries 2,000 jobs at most. That every job with an option gets
listed is only tested.

**Corrections and limits.** It's proved that a job on a sheet is only corrected if the sheet is
unprinted and its run suits the new quantity. The check of a lower limit is proved to refuse exactly
when a planned job would pass it, but that the route makes this check is only tested.

**Every route,** including any that's added later, is proved to ask for a token, apart from
`GET /healthz`. One for sales staff or for planners lets in no other role. A route only saves a plan
that was accepted in the same transaction. Unless it's adding a sheet, it only saves one to a sheet that
it found unprinted, and whose version it checked. Which role each route is for, and keeping other roles
out of the admins' routes, are only tested.

**The database checks** at each commit, whoever writes, that a job is on one matching sheet at most,
that no sheet is overfilled, that a run suits its jobs until it's printed, and that nothing printed
changes. It also refuses a new look-alike name, and a token that outlasts the one it was issued under.
Those checks are tested, and not proved.

**Everything else is only tested.** That includes signing in, chains of tokens, ADMIN_TOKEN, retries,
previews, requests that race, upgrades and `/healthz`. The tests compare the server with plain models of
the shop and of the tokens, on generated requests, alone and two at once. They call every route as every
role, and simulate outages and lost replies. The scripts in test/ race two real servers, send the largest
requests, and run the example above.

To check all of it, run `stet prove --thorough` and then `stet test --thorough --scripts`, which can take
half an hour. The scripts need Python 3, curl, psql and pg_dump. NOTES.md lists the rules that must
always hold, and the smaller ones that this page leaves out.
