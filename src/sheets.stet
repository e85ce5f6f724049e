// The routes by which planners put jobs on sheets. Saving a plan commits its jobs to that sheet.
// planning.stet works a plan out, sheet_changes.stet saves it, and sheet_views.stet shows it.
import error
import json { Json }
import server/db { Page, Tx }
import server/http { Created }
import server/verbs { Verbs }
import ./access { Employee, Planner }
import ./catalog { InkChoice }
import ./fields { Paging }
import ./planning { FillToRun, Shares, work_out }
import ./plans { Sheet }
import ./runs { Slots, Spoilage }
import ./sheet_changes
import ./sheet_rows { SheetRow, find_as_seen }
import ./sheet_views { Layout, Planned, SavedSheet }
import ./tokens

pub fn add_routes(edit router: http.Router<tokens.Token>) {
  router.read("GET /sheets", list_sheets)
  router.query("GET /sheets/:id", show_sheet)

  // Filling around 1,000 open jobs takes more than the usual 250 ms.
  router.with(http.Options { cpu: 3s }, group => {
    group.change("POST /sheets", add_sheet)
    group.change("PUT /sheets/:id/plan", replan)
    group.query("POST /sheets/preview", preview_sheet)
    group.query("POST /sheets/:id/preview", preview_plan)
  })

  router.change("POST /sheets/:id/print", mark_printed)
  router.change("DELETE /sheets/:id", discard)
}

// ## Reading

fn list_sheets(_: Employee, paging: Paging) -> Page<SheetRow> {
  db.page<SheetRow>(access.sheets(), "id", paging.page())
}

fn show_sheet(_: Employee, edit tx: Tx, id: Int) -> SavedSheet { sheet_views.saved(edit tx, id) }

// ## A new sheet

data NewSheet is Json {
  paper_id: Int,
  ink_ids: InkChoice,
  slots: Slots,
  spoilage_percent: Spoilage,
  jobs: Shares = [],
  fill_to_run: FillToRun?,
}

fn add_sheet(planner: Planner, edit tx: Tx, new: NewSheet) -> Created<Planned<SavedSheet>> {
  claim before work_out(_, _, shares, _) { shares == new.jobs }
  claim every work_out failed e { fails e }

  setup = catalog.find_setup(edit tx, new.paper_id, new.ink_ids)
  added = sheet_changes.add(edit tx, planner, setup, new.slots, new.spoilage_percent)
  outcome = work_out(edit tx, added.sheet(), new.jobs, new.fill_to_run)
  sheet_changes.save_plan(edit tx, planner, added.sheet(), outcome.plan)
  Created(outcome.shown_as(sheet_views.saved(edit tx, added.id.value)))
}

fn preview_sheet(_: Planner, edit tx: Tx, new: NewSheet) -> Planned<Layout> {
  claim before work_out(_, _, shares, _) { shares == new.jobs }
  claim every work_out failed e { fails e }

  setup = catalog.find_setup(edit tx, new.paper_id, new.ink_ids)
  sheet = Sheet { id: none, setup, slots: new.slots, spoilage: new.spoilage_percent }
  outcome = work_out(edit tx, sheet, new.jobs, new.fill_to_run)
  outcome.shown_as(sheet_views.layout(sheet, outcome.plan))
}

// ## A new plan for a sheet

data NewPlan is Json {
  version: Int,
  spoilage_percent: Spoilage,
  jobs: Shares,
  fill_to_run: FillToRun?,
}

// The sheet that the plan is judged on. Only its spoilage can change.
fn NewPlan.sheet(self, current: SheetRow) -> Sheet {
  Sheet { ..current.sheet(), spoilage: @spoilage_percent }
}

// The plan is worked out as it was sent, and only once the sheet has passed its checks. So the
// sheet's faults are reported before any in the jobs.
spec fn NewPlan.may_work_out(self, id: Int, shares: Shares, fill_to_run: FillToRun?) -> Bool {
  find_as_seen(_, id, @version) returned _ and shares == @jobs and fill_to_run == @fill_to_run
}

// Jobs that the new plan leaves out go back to waiting.
fn replan(planner: Planner, edit tx: Tx, id: Int, new: NewPlan) -> Planned<SavedSheet> {
  claim before work_out(_, _, shares, run) { new.may_work_out(id, shares, run) }
  claim every find_as_seen failed e { fails e }
  claim every work_out failed e { fails e }

  current = find_as_seen(edit tx, id, new.version)
  sheet_changes.start_next_version(edit tx, planner, current)

  // The old jobs are released afterward, so that filling doesn't find them waiting.
  outcome = work_out(edit tx, new.sheet(current), new.jobs, new.fill_to_run)
  sheet_changes.release_jobs(edit tx, planner, id)
  sheet_changes.save_plan(edit tx, planner, new.sheet(current), outcome.plan)
  outcome.shown_as(sheet_views.saved(edit tx, id))
}

fn preview_plan(_: Planner, edit tx: Tx, id: Int, new: NewPlan) -> Planned<Layout> {
  claim before work_out(_, _, shares, run) { new.may_work_out(id, shares, run) }
  claim every find_as_seen failed e { fails e }
  claim every work_out failed e { fails e }

  sheet = new.sheet(find_as_seen(edit tx, id, new.version))
  outcome = work_out(edit tx, sheet, new.jobs, new.fill_to_run)
  outcome.shown_as(sheet_views.layout(sheet, outcome.plan))
}

// ## Printing and discarding

data Seen is Json { version: Int }

fn mark_printed(planner: Planner, edit tx: Tx, id: Int, seen: Seen) -> SavedSheet {
  claim before sheet_rows.check_version(_, version) { version == seen.version }

  sheet = find_as_seen(edit tx, id, seen.version)
  sheet_changes.start_next_version(edit tx, planner, sheet)
  if sheet.run_length == 0 {
    fail error.conflict("The sheet has no jobs.", code: "sheet_empty")
  }

  sheet_changes.mark_printed(edit tx, planner, id)
  sheet_views.saved(edit tx, id)
}

data SeenInQuery is http.Query { version: Int }

fn discard(planner: Planner, edit tx: Tx, id: Int, seen: SeenInQuery) {
  claim before sheet_rows.check_version(_, version) { version == seen.version }

  _ = find_as_seen(edit tx, id, seen.version)
  sheet_changes.discard(edit tx, planner, id)
}
