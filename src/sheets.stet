// Planners put jobs on sheets. Saving a plan commits its jobs to that sheet.
import error
import json { Json }
import server/db { Page, Tx }
import server/http { Created }
import server/row
import server/verbs { Verbs }
import ./access { Employee, Planner }
import ./catalog { InkChoice }
import ./choices { Plan }
import ./fields { Paging }
import ./planning { FillToRun, Shares, work_out }
import ./plans
import ./refusals { is_refusal }
import ./runs { Slots, Spoilage }
import ./sheet_rows { SheetRow }
import ./sheet_views { Layout, Planned, SavedSheet }

pub fn add_routes(edit router: http.Router<access.Token>) {
  router.read("GET /sheets", list_sheets)
  router.query("GET /sheets/:id", show_sheet)

  // Filling around 1,000 open jobs takes more than the usual 250 ms.
  router.with(http.Options { cpu: 3s }, group => {
    group.change("POST /sheets", add_sheet)
    group.change("PUT /sheets/:id/plan", replan)
    group.query("POST /sheets/preview", preview_sheet)
    group.query("POST /sheets/:id/preview", preview_plan)
  })

  router.change("POST /sheets/:id/print", mark_printed)
  router.change("DELETE /sheets/:id", discard)
}

// ## Reading

fn list_sheets(_: Employee, paging: Paging) -> Page<SheetRow> {
  db.page<SheetRow>(access.sheets(), "id", paging.page())
}

fn show_sheet(_: Employee, edit tx: Tx, id: Int) -> SavedSheet { sheet_views.saved(edit tx, id) }

// ## Planning

data NewSheet is Json {
  paper_id: Int,
  ink_ids: InkChoice,
  slots: Slots,
  spoilage_percent: Spoilage,
  jobs: Shares = [],
  fill_to_run: FillToRun?,
}

fn add_sheet(planner: Planner, edit tx: Tx, new: NewSheet) -> Created<Planned<SavedSheet>> {
  claim before work_out(_, _, shares, _) { shares == new.jobs }
  claim every work_out failed e { fails e }

  setup = catalog.find_setup(edit tx, new.paper_id, new.ink_ids)
  added = row.required(tx.execute_one<SheetRow>("""
    insert into {access.sheets_to_add(planner)} (paper_id, ink_ids, slots, spoilage_percent)
    values ({setup.paper_id}, {setup.ink_ids}::int8[], {new.slots}, {new.spoilage_percent})
    returning *
    """))

  outcome = work_out(edit tx, added.sheet(), new.jobs, new.fill_to_run)
  save_plan(edit tx, planner, added.sheet(), outcome.plan)
  Created(outcome.shown_as(sheet_views.saved(edit tx, added.id.value)))
}

data NewPlan is Json {
  version: Int,
  spoilage_percent: Spoilage,
  jobs: Shares,
  fill_to_run: FillToRun?,
}

// Jobs that the new plan leaves out go back to waiting.
fn replan(planner: Planner, edit tx: Tx, id: Int, new: NewPlan) -> Planned<SavedSheet> {
  // A printed sheet is reported before a stale version, and both before a fault in the jobs.
  claim before check_version(sheet, seen) {
    sheet_rows.find_unprinted(_, id) returned sheet and seen == new.version
  }

  claim before work_out(_, _, shares, _) { check_version returned _ and shares == new.jobs }
  claim before planning.pair_up(_, _) { check_version returned _ }

  // Whichever of them refuses, that's the reply.
  claim every sheet_rows.find_unprinted failed e { fails e }
  claim every check_version failed e { fails e }
  claim every work_out failed e { fails e }

  current = sheet_rows.find_unprinted(edit tx, id)
  start_next_version(edit tx, planner, current, new.version)
  sheet = plans.Sheet { ..current.sheet(), spoilage: new.spoilage_percent }

  // The old jobs are released afterward, so that filling doesn't find them waiting.
  outcome = work_out(edit tx, sheet, new.jobs, new.fill_to_run)
  release_jobs(edit tx, planner, id)
  save_plan(edit tx, planner, sheet, outcome.plan)
  outcome.shown_as(sheet_views.saved(edit tx, id))
}

data Seen is Json { version: Int }

fn mark_printed(planner: Planner, edit tx: Tx, id: Int, seen: Seen) -> SavedSheet {
  claim before check_version(_, version) { version == seen.version }

  sheet = sheet_rows.find_unprinted(edit tx, id)
  start_next_version(edit tx, planner, sheet, seen.version)
  if sheet.run_length == 0 {
    fail error.conflict("The sheet has no jobs.", code: "sheet_empty")
  }

  tx.must_change("update {access.sheets_to_change(planner)} set is_printed = true where id = {id}")
  sheet_views.saved(edit tx, id)
}

data SeenInQuery is http.Query { version: Int }

fn discard(planner: Planner, edit tx: Tx, id: Int, seen: SeenInQuery) {
  claim before check_version(_, version) { version == seen.version }

  check_version(sheet_rows.find_unprinted(edit tx, id), seen.version)
  release_jobs(edit tx, planner, id)
  tx.must_change("delete from {access.sheets_to_change(planner)} where id = {id}")
}

// A planner says which version they saw, so that they can't undo another's work without knowing.
fn check_version(sheet: SheetRow, seen: Int) {
  claim succeeds == (seen == sheet.version)
  claim if fails error.Error(e) { is_refusal(e, 409, "stale_version") }

  if seen != sheet.version {
    fail error.conflict("The sheet is at version {sheet.version}.", code: "stale_version")
  }
}

fn start_next_version(edit tx: Tx, planner: Planner, sheet: SheetRow, seen: Int) {
  check_version(sheet, seen)
  tx.must_change(
    "update {access.sheets_to_change(planner)} set version = version + 1 where id = {sheet.id}"
  )
}

fn release_jobs(edit tx: Tx, planner: Planner, sheet_id: Int) {
  tx.execute("""
    update {access.jobs_to_place(planner)} set sheet_id = null, slots = null
    where sheet_id = {sheet_id}
    """)
}

// Puts the jobs on the sheet and sets its run length. Transactions are serializable, so of two
// planners who both see a job waiting, one is run again and sees it taken.
fn save_plan(edit tx: Tx, planner: Planner, sheet: plans.Sheet, plan: Plan) {
  require sheet.id is not none

  ids = plan.placements.map(placed => placed.job.id)
  slots = plan.placements.map(placed => Int(placed.slots))
  tx.execute("""
    update {access.jobs_to_place(planner)}
    set sheet_id = {sheet.id}, slots = ({slots}::int8[])[array_position({ids}::int8[], job.id)]
    where id = any({ids})
    """)
  tx.must_change("""
    update {access.sheets_to_change(planner)}
    set spoilage_percent = {sheet.spoilage}, run_length = {plan.run_length} where id = {sheet.id}
    """)
}

// ## Previewing

fn preview_sheet(_: Planner, edit tx: Tx, new: NewSheet) -> Planned<Layout> {
  claim before work_out(_, _, shares, _) { shares == new.jobs }
  claim every work_out failed e { fails e }

  setup = catalog.find_setup(edit tx, new.paper_id, new.ink_ids)
  sheet = plans.Sheet { id: none, setup, slots: new.slots, spoilage: new.spoilage_percent }
  outcome = work_out(edit tx, sheet, new.jobs, new.fill_to_run)
  outcome.shown_as(sheet_views.layout(sheet, outcome.plan))
}

fn preview_plan(_: Planner, edit tx: Tx, id: Int, new: NewPlan) -> Planned<Layout> {
  // Its refusals come in the same order as those of `replan`.
  claim before check_version(sheet, seen) {
    sheet_rows.find_unprinted(_, id) returned sheet and seen == new.version
  }

  claim before work_out(_, _, shares, fill_to_run) {
    check_version returned _ and shares == new.jobs and fill_to_run == new.fill_to_run
  }

  claim every sheet_rows.find_unprinted failed e { fails e }
  claim every check_version failed e { fails e }
  claim every work_out failed e { fails e }

  current = sheet_rows.find_unprinted(edit tx, id)
  check_version(current, new.version)
  sheet = plans.Sheet { ..current.sheet(), spoilage: new.spoilage_percent }
  outcome = work_out(edit tx, sheet, new.jobs, new.fill_to_run)
  outcome.shown_as(sheet_views.layout(sheet, outcome.plan))
}
