// How replies show a sheet, whether it's saved or previewed.
import format { Flat }
import json { Json }
import server/db { Tx }
import server/row_ids { Id }
import ./access { Sheets }
import ./choices { Plan }
import ./job_rows
import ./plans { Sheet }
import ./runs { RunLength, Slots, Spoilage }
import ./sheet_rows

pub data JobOnSheet is Json { job_id: Int, slots: Slots, copies: Int, overrun: Int }

// A sheet with a plan on it. A preview shows just this.
pub data Layout is Json {
  paper_id: Int,
  ink_ids: List<Int>,
  slots: Slots,
  spoilage_percent: Spoilage,
  run_length: RunLength,
  empty_slots: Int,
  jobs: List<JobOnSheet>,
}

// With an `Id`, a reply that shows the sheet is only repeated until the sheet is discarded.
pub data SavedSheet is Json { id: Id<Sheets>, version: Int, is_printed: Bool, layout: Flat<Layout> }

// The reply to a plan. It only has `fill_cut_short` if the request had `fill_to_run`.
pub data Planned<View> { sheet: Flat<View>, fill_cut_short: Bool? }

pub Planned<View: Json> is Json

pub fn layout(sheet: Sheet, plan: Plan) -> Layout {
  jobs = plan.placements.sorted_by(placed => placed.job.id).map(placed => {
    copies = runs.copies(plan.run_length, sheet.spoilage, placed.slots)
    JobOnSheet {
      job_id: placed.job.id,
      slots: placed.slots,
      copies,
      overrun: copies - placed.job.quantity,
    }
  })

  Layout {
    paper_id: sheet.setup.paper_id,
    ink_ids: sheet.setup.ink_ids,
    slots: sheet.slots,
    spoilage_percent: sheet.spoilage,
    run_length: plan.run_length,
    empty_slots: sheet.slots - jobs.sum(job => job.slots),
    jobs,
  }
}

// The sheet as the database now has it.
pub fn saved(edit tx: Tx, id: Int) -> SavedSheet {
  row = sheet_rows.find(edit tx, id)
  plan = Plan { placements: job_rows.placements(edit tx, id), run_length: row.run_length }
  SavedSheet {
    id: row.id,
    version: row.version,
    is_printed: row.is_printed,
    layout: Flat(layout(row.sheet(), plan)),
  }
}
