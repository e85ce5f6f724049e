// Reads a sheet from the database, in the form that plans.stet takes.
import error
import json { Json }
import sql { Row }
import server/db { Tx }
import server/row_ids { Id }
import ./access { Sheets }
import ./catalog { Setup }
import ./plans
import ./refusals { is_refusal }
import ./runs { RunLength, Slots, Spoilage }

pub data SheetRow is Json, Row {
  id: Id<Sheets>,
  version: Int,
  is_printed: Bool,
  paper_id: Int,
  ink_ids: List<Int>,
  slots: Slots,
  spoilage_percent: Spoilage,
  run_length: RunLength,
}

pub fn SheetRow.sheet(self) -> plans.Sheet {
  setup = Setup { paper_id: @paper_id, ink_ids: @ink_ids }
  plans.Sheet { id: @id.value, setup, slots: @slots, spoilage: @spoilage_percent }
}

pub fn find(edit tx: Tx, id: Int) -> SheetRow {
  error.found(tx.find<SheetRow>(access.sheets(), id))
}

// A printed sheet is final, so it can't be changed or filled.
pub fn find_unprinted(edit tx: Tx, id: Int) -> SheetRow {
  claim if succeeds { find(_, id) returned result and not result.is_printed }
  claim every find returned sheet {
    if sheet.is_printed {
      fails error.Error(e) and is_refusal(e, 409, "sheet_printed")
    } else {
      succeeds
    }
  }

  sheet = find(edit tx, id)
  if sheet.is_printed {
    fail error.conflict("The sheet has been printed.", code: "sheet_printed")
  }

  sheet
}

// Every change to a sheet starts here, and so does the preview of one. A planner says which version
// they saw, so that they can't undo another's work without knowing.
pub fn find_as_seen(edit tx: Tx, id: Int, seen: Int) -> SheetRow {
  // A printed sheet is reported before a stale version.
  claim before check_version(sheet, version) {
    find_unprinted(_, id) returned sheet and version == seen
  }

  claim if succeeds { check_version(result, seen) returned _ }

  // Whichever of them refuses, that's the failure.
  claim every find_unprinted failed e { fails e }
  claim every check_version failed e { fails e }

  sheet = find_unprinted(edit tx, id)
  check_version(sheet, seen)
  sheet
}

fn check_version(sheet: SheetRow, seen: Int) {
  claim succeeds == (seen == sheet.version)
  claim if fails error.Error(e) { is_refusal(e, 409, "stale_version") }

  if seen != sheet.version {
    fail error.conflict("The sheet is at version {sheet.version}.", code: "stale_version")
  }
}
