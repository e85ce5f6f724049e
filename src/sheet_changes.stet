// Every statement that changes a sheet, or moves a job on or off one. The claims in main.stet say
// what a transaction has to have checked before it calls these.
import server/db { Tx }
import server/row
import ./access { Planner }
import ./catalog { Setup }
import ./choices { Plan }
import ./plans { Sheet }
import ./runs { Slots, Spoilage }
import ./sheet_rows { SheetRow }

// The new sheet has no jobs.
pub fn add(
  edit tx: Tx,
  planner: Planner,
  setup: Setup,
  slots: Slots,
  spoilage: Spoilage,
) -> SheetRow {
  row.required(tx.execute_one<SheetRow>("""
    insert into {access.sheets_to_add(planner)} (paper_id, ink_ids, slots, spoilage_percent)
    values ({setup.paper_id}, {setup.ink_ids}::int8[], {slots}, {spoilage})
    returning *
    """))
}

pub fn start_next_version(edit tx: Tx, planner: Planner, sheet: SheetRow) {
  tx.must_change(
    "update {access.sheets_to_change(planner)} set version = version + 1 where id = {sheet.id}"
  )
}

// Puts the jobs on the sheet and sets its run length. Transactions are serializable, so of two
// planners who both see a job waiting, one is run again and sees it taken.
pub fn save_plan(edit tx: Tx, planner: Planner, sheet: Sheet, plan: Plan) {
  require sheet.id is not none

  ids = plan.placements.map(placed => placed.job.id)
  slots = plan.placements.map(placed => Int(placed.slots))
  tx.execute("""
    update {access.jobs_to_place(planner)}
    set sheet_id = {sheet.id}, slots = ({slots}::int8[])[array_position({ids}::int8[], job.id)]
    where id = any({ids})
    """)
  tx.must_change("""
    update {access.sheets_to_change(planner)}
    set spoilage_percent = {sheet.spoilage}, run_length = {plan.run_length} where id = {sheet.id}
    """)
}

pub fn release_jobs(edit tx: Tx, planner: Planner, sheet_id: Int) {
  tx.execute("""
    update {access.jobs_to_place(planner)} set sheet_id = null, slots = null
    where sheet_id = {sheet_id}
    """)
}

pub fn mark_printed(edit tx: Tx, planner: Planner, sheet_id: Int) {
  tx.must_change(
    "update {access.sheets_to_change(planner)} set is_printed = true where id = {sheet_id}"
  )
}

// Its jobs go back to waiting.
pub fn discard(edit tx: Tx, planner: Planner, sheet_id: Int) {
  release_jobs(edit tx, planner, sheet_id)
  tx.must_change("delete from {access.sheets_to_change(planner)} where id = {sheet_id}")
}
