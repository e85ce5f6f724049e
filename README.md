# Gang Run Sheet Planner

An HTTP service on Postgres that combines print jobs on shared press sheets. Sales staff enter
orders and overrun limits. Planners list a sheet's jobs and say how much spoilage they expect. The
service chooses any slots that they leave open, and finds the shortest run that suits every order, or
names the jobs that conflict. It can also fill the sheet with waiting jobs, and preview a plan.

## Running it

`stet release` builds the server as out/main. It needs Postgres 14 or later, and makes its own
tables. Any number of copies can share a database.

    export DATABASE_URL=postgres://user:password@localhost/gang_run
    export ADMIN_TOKEN=$(openssl rand -hex 16)    # only the first time
    out/main    # listens on 127.0.0.1:8080, unless HOST or PORT is set

**Keep ADMIN_TOKEN's value between starts, and give every copy the same one.** Changing it signs
everyone out (see Tokens). It's an environment variable, with 16 to 2,048 bytes of UTF-8. It can't
begin or end with a space, or have a control character such as a line feed or a tab, since no request
could send it. Given any other value, the service says why and exits with 2, before it touches the
database.

With the same ADMIN_TOKEN, on an empty database:

```sh
get() { curl -s "127.0.0.1:8080$2" -H "Authorization: Bearer $1"; echo; }
post() { curl -s "127.0.0.1:8080$2" -H "Authorization: Bearer $1" --json "$3"; echo; }

post $ADMIN_TOKEN /accounts '{"name": "Ann", "role": "sales"}'
post $ADMIN_TOKEN /accounts '{"name": "Pat", "role": "planner"}'
ANN=$(post $ADMIN_TOKEN /accounts/2/token '' | cut -d'"' -f4)
PAT=$(post $ADMIN_TOKEN /accounts/3/token '' | cut -d'"' -f4)
post $ADMIN_TOKEN /papers '{"name": "Silk 350"}'
post $ADMIN_TOKEN /inks '{"name": "Black"}'

post $ANN /customers '{"name": "Acme", "overrun_limit": 50}'
post $ANN /jobs '{"customer_id": 1, "title": "Cards", "quantity": 1000, "paper_id": 1, "ink_ids": [1]}'
post $ANN /jobs '{"customer_id": 1, "title": "Tags", "quantity": 450, "paper_id": 1, "ink_ids": [1]}'

# The run is 527 sheets, of which 27 spoil. Job 2 is then offered one slot.
post $PAT /sheets '{"paper_id": 1, "ink_ids": [1], "slots": 4, "spoilage_percent": 5,
  "jobs": [{"job_id": 1, "slots": 2}]}'
get $PAT /sheets/1/candidates

# Leave the slots to the service, and let it add waiting jobs. Job 1 gets two slots, and job 2 one.
# This saves nothing. To save it, send the same body to PUT /sheets/1/plan.
post $PAT /sheets/1/preview '{"version": 1, "spoilage_percent": 5, "jobs": [{"job_id": 1}],
  "fill_to_run": 600}'
```

### Upgrading

- Stop the older copies as you upgrade. One from before tokens were tied to ADMIN_TOKEN would accept
  those of any value, and the tokens that it issued wouldn't work on a new copy. It won't start again
  afterward.
- The upgrade signs nobody out. Existing tokens count as issued under the value that the upgraded
  service **first starts with**. So to end them, start it once with the old value, and then change that.
- **If any of your tokens are from before the service recorded chains, change ADMIN_TOKEN after
  upgrading.** Otherwise a dismissed admin can return through a token that they issued back then.

## How a run is worked out

A sheet has equal slots, and each good sheet gives a job one copy for each slot that it has. Spoiled
sheets are the run length times the spoilage, rounded up. A run *suits* a job if its copies are at
least the quantity ordered, and at most that plus the customer's overrun limit.

## Choosing slots, filling and previewing

A job that leaves out `slots` is *open*. Open jobs get the slots that make the run as short as any
choice allows, and at that run, each gets the fewest that cover its order. The rest stay empty. Jobs
that give `slots` keep them. Once saved, chosen slots are like any others.

If no choice works, the plan gets `no_slot_choice`. To find the jobs to name, the service goes from
the last listed to the first, and drops each if no choice works for those that would remain.

`fill_to_run`, from 1 to 1,000,000,000, is the longest run that the planner will accept to get more
jobs on, spoiled sheets included.

- The listed jobs are judged first, as they would be without it. If they alone need a longer run, the
  plan is accepted with nothing added.
- The service then tries the unlisted waiting jobs with the sheet's paper and inks, oldest first, and
  **2,000 at most**. It adds each as an open job if the plan would then be accepted with a run of at
  most `fill_to_run`. All open jobs' slots are chosen afresh each time.
- A job that the request takes off the sheet isn't put back, and doesn't count toward the 2,000.
- The reply, saved or previewed, has `fill_cut_short`. It's true if more than 2,000 jobs that count were
  waiting, so that some weren't tried, even if the sheet is full. Other replies don't have that field.

A null for `slots` or `fill_to_run` counts as leaving it out.

A preview gives the refusal that saving would, or else 200 with the sheet that saving would show,
without `id`, `version` and `is_printed`. It changes nothing and reserves nothing.

## Correcting an order

Sales staff can change a job's quantity and title. It keeps its id, its place among the oldest, and any
sheet and slots. That sheet keeps its run length and its version, and shows the job's `overrun` against
the new quantity. Its run may then be longer than it needs, until it's next planned.

So a job on a sheet can only be given a quantity that the run still suits. With 500 copies planned and
a limit of 50, that's 450 to 500. More gets `run_too_short`, and fewer gets `over_limit`. A planner then
has to take the job off first, and it still keeps its id and its place. Any change to a printed job,
even to its title, gets `sheet_printed`.

## Routes

Each takes `Authorization: Bearer TOKEN`, apart from `GET /healthz`. That gives 200 and `ok` while the
database answers, and 503 while it doesn't, within 10 seconds of either change. It may take about 4
seconds to reply, so give a monitor a longer timeout than that.

| Route | Who | Takes |
|-|-|-|
| `GET /accounts`, `POST /accounts` | admin | `name`, and `role`: `sales`, `planner` or `admin` |
| `POST /accounts/:id/token`, `DELETE /accounts/:id/token` | admin | Nothing. Either ends the account's last token, and every token down its chain |
| `POST /papers`, `POST /inks` | admin | `name` |
| `POST /customers`, `PATCH /customers/:id` | sales | `name`, `overrun_limit` |
| `POST /jobs` | sales | `customer_id`, `title`, `quantity`, `paper_id`, `ink_ids` |
| `PATCH /jobs/:id` | sales | `quantity`, `title` or both. Neither may be null |
| `DELETE /jobs/:id` | sales | Nothing. The job has to be waiting |
| `POST /sheets` | planner | `paper_id`, `ink_ids`, `slots`, `spoilage_percent`, an optional `fill_to_run`, and `jobs`, each with `job_id` and optional `slots` |
| `PUT /sheets/:id/plan` | planner | `version`, `spoilage_percent`, `jobs`, and an optional `fill_to_run`. Jobs that are left out go back to waiting |
| `POST /sheets/preview` | planner | The body of `POST /sheets` |
| `POST /sheets/:id/preview` | planner | The body of `PUT /sheets/:id/plan` |
| `POST /sheets/:id/print` | planner | `version`. The sheet is then final |
| `DELETE /sheets/:id` | planner | `?version=`. Its jobs go back to waiting |
| `GET /sheets/:id/candidates` | planner | Each job in the reply has `options`: the `slots` that it could take, and the `run_length` for each |
| `GET /papers`, `/inks`, `/customers`, `/jobs`, `/sheets` | anyone | For jobs, `?customer_id=` and `?waiting=true` |
| `GET /customers/:id`, `/jobs/:id`, `/sheets/:id` | anyone | |

Saving a plan commits its jobs. A list has up to 100 `items`, oldest first. Pass `?limit=` for fewer,
and its `next` as `?after=` for more. A page of candidates looks at up to 2,000 waiting jobs with the
sheet's paper and inks, so it may be short or even empty. The list only ends when there's no `next`.

A write can be retried safely under an `Idempotency-Key` header, apart from issuing a token. Each try
at that issues another, and ends the last. A retry gets the first reply, or 409 `already_done` if the
sheet that it saved has since been discarded, or the job that it entered or corrected has been canceled.

A refusal has an `error` to read. These also have a `code`, and some list the `jobs` at fault:

| Status | Code | Why | Lists jobs |
|-|-|-|-|
| 400 | `unknown_job` | A plan has jobs that don't exist | yes |
| 409 | `job_committed` | A job is already on another sheet, or can't be canceled because it's on one | for a plan |
| 422 | `mismatch` | Jobs don't have the sheet's paper and inks | yes |
| 422 | `too_many_slots` | The jobs take more slots than the sheet has | |
| 422 | `no_run_length` | No run suits every job. Each has the `shortest_run` and `longest_run` that would suit it, unless none would | yes |
| 422 | `no_slot_choice` | The plan lists an open job, and no choice of slots works | yes |
| 409 | `over_limit` | A customer's new limit is below what an unprinted sheet will overrun, or a job's new quantity is too far below its copies | yes |
| 409 | `run_too_short` | A job's new quantity is more than its sheet makes of it | yes |
| 409 | `stale_version` | The sheet has changed since that `version` | |
| 409 | `fixed_token` | The token to be replaced or revoked is account 1's | |
| 409 | `own_issuer` | The token to be replaced is further up the caller's own chain | |
| 409 | `sheet_printed`, `sheet_empty`, `name_taken` | | |

## Tokens

A token is issued *under* the token that asked for it. When a token is revoked or replaced, every
token issued under it ends too, and so on down the chain. Those accounts and their work stay, and
they can be given new tokens. Only how an account's present token was issued counts.

- An admin may replace their own token. The new one counts as issued under whatever the old one was,
  and any others issued under the old one end.
- An admin can't replace a token further up their own chain. They may revoke it, which ends their own.
- Account 1 has ADMIN_TOKEN alone, which only ends when that setting is changed. Both token routes
  refuse that account, and a token that an earlier version issued for it no longer works.
- Tokens from before the service recorded chains keep working, and count as issued under ADMIN_TOKEN.
  So they don't end with the token of the admin who really issued them.

**Changing ADMIN_TOKEN** ends every token issued under the old value, and all down their chains.
Accounts and work stay, and the new value can issue new tokens.

- Each copy goes by its own value. One with the new value never accepts such a token, even if it's
  issued later. But one that still has the old value does, and there its admins can still revoke or
  replace anyone's token. So after a leak, restart every copy.
- Putting an old value back makes its tokens work again, apart from any that have since been revoked or
  replaced, and those down their chains. The newer value's tokens then stop working. That undoes a
  mistyped setting, but **never put back a value that leaked,** or that you changed to shut someone out.
- The database never holds the value. It has hashes against which a guess could be checked, so choose
  the value at random.

## Names of papers and inks

A new name gets 409 `name_taken` if it equals an existing one when the case of the letters A to Z is
ignored, and all spaces (U+0020), no-break spaces (U+00A0), tabs, carriage returns and line feeds are
left out. So "SILK350" matches "Silk 350". Any other difference makes another name, as in "Silk-350",
or "Écru" and "écru". Papers are compared with papers, and inks with inks.

A name is stored and shown as it was typed. Look-alikes that an earlier version let in stay separate
and usable.

## What's proved, and what isn't

The proofs are about the code that decides, for whatever sheet and jobs it's given. Three things
around that code are only tested, for every rule below:
- That the SQL reads and writes the right rows.
- That a route passes on the sheet's slots, the spoilage and the `fill_to_run` that were asked for.
- That the reply shows what was decided.

**Proved,** of every plan, whoever chose its slots (src/runs.stet and src/plans.stet):
- An accepted plan's run covers every order after spoilage, passes nobody's overrun limit, and is
  the shortest that does.
- Its jobs have the sheet's paper and inks, fit in its slots, and aren't on another sheet.
- A plan that can keep those rules is never refused.
- A plan with no open job is refused for the first that it has of four faults: `job_committed`,
  `mismatch`, `too_many_slots`, `no_run_length`. The first two name every job with that fault, and no
  other.
- `no_run_length` names at least one job. It names each job that no run suits even alone. Of the rest,
  it names each that can't share a run with one of the others.

**Proved,** of candidates (src/plans.stet and src/candidates.stet):
- A waiting job's `options` are exactly the numbers of slots with which it could be added under those
  rules, each with the shortest run. That every job with an option gets listed is only tested.
- One request asks for waiting jobs at most once, and tries at most 2,000.

**Proved,** of choosing slots and filling (src/choices.stet):
- An accepted plan has every listed job, with any slots that the planner gave.
- No other choice for the open jobs gives a shorter run, and no open job has a slot that it could do
  without. For a plan with `fill_to_run`, these two are only tested.
- A plan is never refused if some choice keeps those rules. It gets `no_slot_choice` only if it has an
  open job and no choice works, and `no_run_length` only if it has no open job.
- A plan with no open job gets just the refusal described above, naming the same jobs, whether it's
  saved or previewed, and with or without filling.
- Filling accepts a plan exactly when its listed jobs would be accepted alone, and otherwise gives
  their refusal. It only adds jobs from the waiting ones that it's given, and if it adds any, the run
  is at most `fill_to_run`.
- It's given the first 2,000 of the waiting jobs that were found, and `fill_cut_short` is true exactly
  when more were found (src/sheets.stet). Finding the jobs that count is only tested.

**Proved,** of the refusals:
- The four faults above, and `no_slot_choice`, each get the status and code in the table of refusals,
  and keep their list of jobs.
- A named job's `shortest_run` and `longest_run` span just the runs that suit it.
- Saving and previewing both report `sheet_printed` first, then `stale_version`, then `unknown_job`,
  and only then one of those faults.
- `unknown_job` names exactly the plan's jobs that weren't found.
- The check of a customer's lower limit refuses exactly when a planned job would pass it, and names
  those jobs. That the route makes this check, and on the right jobs, is only tested.

**Proved,** of a correction (src/jobs.stet):
- It's only saved to the job that was asked for. A quantity or a title that was left out stays as it
  was.
- If the job is on a sheet, it's only saved if that sheet is unprinted, and its run covers the new
  quantity within the overrun limit.
- The check of the quantity refuses exactly when the run doesn't suit it. The caller then gets
  `run_too_short` or `over_limit`, naming the job.

**Proved,** of every route, including any that's added later (src/main.stet and src/access.stet):
- It asks for a token, unless it's `GET /healthz`. If it's for sales staff or for planners, no other
  role is let in. Finding a token's owner, which role each route is for, and keeping other roles out
  of the admins' routes are only tested.
- It can't reach the shop's data until its token has been checked a second time. That this check comes
  after the whole request has arrived, and refuses a token that has ended, is only tested.
- It only saves a plan that was accepted in the same transaction, with the run that was worked out.
- Unless it adds a sheet, it checks that a sheet is unprinted, and checks its version, before it
  changes any sheet or moves any job. Today's routes check against the `version` that was sent.
- A new plan for an existing sheet is only saved if that same sheet is unprinted, and has been given a
  new version. That printing and discarding act on the sheet that they checked is only tested.

**Checked by the database at each commit,** whoever writes, and tested with writes that break it:
- A job starts out waiting. It's on at most one sheet, whose paper and inks it has, and isn't moved
  straight to another or deleted from one. A sheet isn't overfilled.
- A sheet's run suits each of its jobs, up to and including the commit that prints it. An empty
  sheet can't be printed.
- A printed sheet is never changed or deleted, and its jobs never change, leave or are added to. A
  customer's limit may then be lowered below what was printed.
- No token is kept once the one that it's recorded as issued under has ended. Account 1 has no stored
  token.
- No paper's name matches another paper's, nor an ink's another ink's, apart from rows that are marked
  as old look-alikes. Only the upgrade marks any.

**Also only tested:**
- Plans: refusing a job that's listed twice, the order of the faults if there are open jobs, and which
  jobs `no_slot_choice` names.
- Filling adds each job that it can, oldest first.
- A preview changes nothing, and shows what saving would.
- A correction is saved when it should be, keeps the job's id and place in line, changes no other job
  or sheet, and is used by every later plan.
- Tokens: recording who issued each, ending none outside a chain, and accepting only those whose chain
  began with the copy's own ADMIN_TOKEN.
- A retry doesn't show a discarded sheet, or do its work twice.
- Which values of ADMIN_TOKEN the service starts with, and what `GET /healthz` says.

**The tests:**
- Compare choosing, naming and filling with a search of every choice, for up to 5 jobs on 10 slots.
- Compare the server with a plain model of the spec (src/model.tests), on generated orders of up to
  12 copies, sets of inks and hundredths of spoilage. After each plan, printing, discard,
  correction, cancellation or new limit, they compare the reply, the jobs, every sheet and its
  candidates. Plans may have open jobs and filling, and each is previewed first. Another test
  retries each such change that succeeded.
- Send two changes at once, which have to end as the model says they would one at a time
  (src/races.tests). The races for one job, between two sheets or between a plan and a cancellation,
  also run in other orders, under simulated faults and on two real servers.
- Call every route as every role, also while the token is revoked or replaced, and race admins who
  end each other's tokens. Each route is also called while the database is down.
- Compare which tokens work with a plain model of the chains (src/token_model.tests), after generated
  requests, after two at once, and on two copies as ADMIN_TOKEN is changed. Compare generated names
  with the rule above. On two real servers, issue tokens while their chain is ended, and send eight
  look-alike names at once. Then search a dump for ADMIN_TOKEN (test/admins.py, which needs pg_dump).
- Time the largest plans with open jobs and filling, and have 24 planners fill at once on two real
  servers (test/filling.py, which needs psql).
- Race corrections against planning, filling and printing on two real servers (test/correcting.py).
- Watch `GET /healthz` through each kind of outage, and through a silent one on a real server.
- Upgrade a database that has look-alike names, old tokens and one for account 1.
- Send the largest requests, have 16 planners search 100,000 waiting jobs at once, and end a chain of
  100,000 tokens. The scripts for those last two need psql.
