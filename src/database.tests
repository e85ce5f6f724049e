// Writes straight to the database, as a faulty route might.
import keys
import server/scenarios
import ./shop { gang, refusal_of, with_shop }

with scenarios
with Keys, keys.KeyChecks = shop.secrets()

// Jobs 1 and 2 are on sheet 1, and job 3 is on sheet 2, which is printed. Job 4 is waiting, and
// sheet 3 is empty. Any of the jobs would suit any of the sheets.
fn with_sheets(scene: fn()) {
  with_shop(staff => {
    for _ in 0..4 { _ = staff.add_job(90, 10) }
    _ = gang(2, [(1, 1), (2, 1)], spoilage: 10).save(staff.planner)
    _ = gang(2, [(3, 1)]).save(staff.planner)
    _ = shop.print(staff.planner, 2, 1)
    _ = gang(2, []).save(staff.planner)
    expect refusal_of("update sheet set run_length = 90 where id = 3") == "saved"
    scene()
  })
}

test "the database refuses a run that's short, or over a limit" {
  with_sheets(() => {
    expect refusal_of("update sheet set run_length = 99 where id = 1").contains("run_suits_job")
    expect refusal_of("update sheet set run_length = 113 where id = 1").contains("run_suits_job")
    expect refusal_of("update sheet set run_length = 112 where id = 1") == "saved"
    expect refusal_of("update customer set overrun_limit = 9").contains("run_suits_job")
  })
}

test "the database refuses a quantity that the run doesn't suit, and a printed job's correction" {
  with_sheets(() => {
    expect refusal_of("update job set quantity = 91 where id = 1").contains("run_suits_job")
    expect refusal_of("update job set quantity = 79 where id = 1").contains("run_suits_job")
    expect refusal_of("update job set quantity = 80 where id = 1") == "saved"
    expect refusal_of("update job set quantity = 80 where id = 3")
      .contains("printed_jobs_are_final")
    expect refusal_of("update job set title = 'Tags' where id = 3")
      .contains("printed_jobs_are_final")
  })
}

test "the database refuses a job that doesn't match its sheet, or doesn't fit on it" {
  with_sheets(() => {
    expect refusal_of("update job set paper_id = 2 where id = 1").contains("job_matches_sheet")
    expect refusal_of("update job set ink_ids = array[1] where id = 1")
      .contains("job_matches_sheet")
    expect refusal_of("update job set sheet_id = 1, slots = 1 where id = 4")
      .contains("sheet_has_room")
  })
}

test "the database refuses to move or cancel a committed job" {
  with_sheets(() => {
    expect refusal_of("update job set sheet_id = 3 where id = 1").contains("job_is_not_taken_over")
    expect refusal_of("delete from job where id = 1").contains("only_waiting_job_is_canceled")
  })
}

test "the database refuses to change what has been printed" {
  with_sheets(() => {
    expect refusal_of("update sheet set is_printed = false").contains("printed_sheet_is_final")
    expect refusal_of("delete from sheet where id = 2").contains("job_matches_sheet")
    expect refusal_of("update job set sheet_id = null, slots = null")
      .contains("printed_jobs_are_final")
    expect refusal_of("update job set sheet_id = 2, slots = 1 where id = 4")
      .contains("printed_jobs_are_final")
  })
}

test "the database refuses to print a run that's short, or over a limit" {
  with_sheets(() => {
    for run in [1, 99, 113] {
      expect refusal_of("update sheet set run_length = {run}, is_printed = true where id = 1")
        .contains("printed_run_suits_jobs")
      expect refusal_of(
        "update sheet set run_length = {run} where id = 1",
        then: "update sheet set is_printed = true where id = 1",
      ).contains("printed_run_suits_jobs")
    }

    expect refusal_of("update sheet set spoilage_percent = 10.01, is_printed = true where id = 1")
      .contains("printed_run_suits_jobs")
    expect refusal_of(
      "update customer set overrun_limit = 9 where id = 2",
      then: "update sheet set run_length = 112, is_printed = true where id = 1",
    ).contains("printed_run_suits_jobs")

    run = each(100, 112)
    expect refusal_of("update sheet set run_length = {run}, is_printed = true where id = 1")
      == "saved"
  })
}

test "the database refuses to print a sheet that has no jobs" {
  with_sheets(() => {
    expect refusal_of("update sheet set is_printed = true where id = 3")
      .contains("printed_sheet_has_jobs")
    expect refusal_of("""
      insert into sheet (paper_id, ink_ids, slots, spoilage_percent, is_printed)
      values (1, array[1, 2], 2, 0, true)
      """)
      .contains("new_sheet_is_unprinted")
  })
}

test "the database refuses a new job that's already on a sheet" {
  with_sheets(() => {
    (sheet_id, quantity) = each((2, 5000), (2, 90), (3, 90))
    expect refusal_of("""
      insert into job (customer_id, title, quantity, paper_id, ink_ids, sheet_id, slots)
      values (1, 'Tags', {quantity}, 1, array[1, 2], {sheet_id}, 1)
      """)
      .contains("new_job_is_waiting")
  })
}

test "the database refuses a job that's added and then put on a printed sheet" {
  with_sheets(() => {
    expect refusal_of(
      """
        insert into job (customer_id, title, quantity, paper_id, ink_ids)
        values (1, 'Tags', 5000, 1, array[1, 2])
        """,
      then: "update job set sheet_id = 2, slots = 1 where id = 5",
    ).contains("printed_jobs_are_final")
  })
}

// The jobs' foreign key lets this through, since their sheet is back when the statement ends.
test "the database refuses to swap a printed sheet for an unprinted copy" {
  with_sheets(() => {
    expect refusal_of("""
      with gone as (delete from sheet where id = 2 returning *)
      insert into sheet (id, paper_id, ink_ids, slots, spoilage_percent, run_length)
      select id, paper_id, ink_ids, slots, spoilage_percent, run_length from gone
      """)
      .contains("printed_sheet_is_kept")
  })
}

test "the database refuses to end a token and leave one that was issued under it" {
  shop.with_server(() => {
    _ = shop.hire_under(shop.hire("ann", "admin"), "pat", "planner")
    expect refusal_of("update account set token_hash = null where id = 2")
      .contains("issuer_has_not_ended")
    expect refusal_of("update account set token_hash = 'another' where id = 2")
      .contains("issuer_has_not_ended")
  })
}

test "the database refuses a token for account 1" {
  shop.with_server(() => {
    expect refusal_of("update account set token_hash = 'spare' where id = 1")
      .contains("first_admin_has_no_token")
  })
}
