fn setup(paper_id: Int = 1, take ink_ids: List<Int> = [1, 2]) -> Setup {
  Setup { paper_id, ink_ids }
}

fn sheet(slots: Slots, spoilage: Spoilage = 0) -> Sheet {
  Sheet { id: 7, setup: setup(), slots, spoilage }
}

fn job(id: Int, quantity: Quantity, overrun_limit: OverrunLimit) -> Job {
  Job { id, setup: setup(), quantity, overrun_limit, sheet_id: none }
}

fn place(take job: Job, slots: Slots) -> Placement { Placement { job, slots } }

// The run length, or the reason for the refusal and the jobs that it names.
fn verdict(on: Sheet, placements: [Placement]) -> Text {
  run = run_length(on, placements) catch refusal {
    return match refusal {
      :taken(named) => "taken {named.map(placed => placed.job.id)}"
      :mismatched(named) => "mismatched {named.map(placed => placed.job.id)}"
      :too_many_slots => "too many slots"
      :no_run_length(named) => "no run {named.map(placed => placed.job.id)}"
      :no_slot_choice(job_ids) => "no choice {job_ids}"
    }
  }

  "run {run}"
}

test "jobs may fill a sheet, but not overfill it" {
  placements = [place(job(1, 1000, 0), 2), place(job(2, 450, 50), 1)]
  expect verdict(sheet(3, 5), placements) == "run 527"
  expect verdict(sheet(2, 5), placements) == "too many slots"
}

test "a job on another paper, or with more or fewer inks, is named" {
  other = Job { ..job(2, 100, 0), setup: each(setup(2), setup(1, [1]), setup(1, [1, 2, 3])) }
  expect verdict(sheet(2), [place(job(1, 100, 0), 1), place(other, 1)]) == "mismatched [2]"
}

test "a job may stay on its own sheet, but isn't taken from another" {
  expect verdict(sheet(1), [place(Job { ..job(1, 100, 0), sheet_id: 7 }, 1)]) == "run 100"
  expect verdict(sheet(1), [place(Job { ..job(1, 100, 0), sheet_id: 8 }, 1)]) == "taken [1]"
}

test "only the jobs that conflict are named" {
  placements = [place(job(1, 100, 10), 1), place(job(2, 100, 900), 1), place(job(3, 500, 0), 1)]
  expect verdict(sheet(3), placements) == "no run [1, 3]"
}

test "a job is offered each number of empty slots that some run suits" {
  room = room_on(sheet(6), [place(job(1, 100, 100), 1)])
  offered = room.fits(job(2, 302, 1)).map(fit => (Int(fit.slots), Int(fit.run_length)))
  expect offered == [(2, 151), (3, 101)]
  expect room.fits(job(2, 1001, 500)).is_empty()  // It would take six slots.
}
