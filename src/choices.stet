// Finds the runs that work for a set of jobs, when some of their slots are left to the service.
//
// At any one run, the best choice for an open job is the fewest slots that cover its order, since
// more would only add to its overrun and take up room. So there's no need to search the choices.
// The runs that work fall into stretches, over each of which those fewest slots stay the same.
must only panic explicitly

import ./plans { Job, Placement, Refusal, Sheet }
import ./runs { RunLength, Slots, Window }

// A job in a plan. It's open if `slots` is none.
pub data Entry { job: Job, slots: Slots? }

// ## Stretches

// Runs that work for some jobs, and how many slots those jobs then take in all. A list of these has
// the shortest runs first. Each takes fewer slots than the one before, so there are 1,000 at most.
data Stretch { window: Window, slots: SlotCount }
type SlotCount = Int where 0 <= it <= 1000

fn window_on(slots: Slots, job: Job, sheet: Sheet) -> Window {
  demand = runs.Demand { quantity: job.quantity, overrun_limit: job.overrun_limit, slots }
  runs.window(demand, sheet.spoilage)
}

// The stretches for one job by itself.
fn Entry.stretches(self, sheet: Sheet) -> List<Stretch> {
  var stretches = List<Stretch>()
  (fewest, most) = (@slots else 1, @slots else sheet.slots)
  for slots in reverse fewest..most + 1 {
    var window = window_on(slots, @job, sheet)
    if slots > fewest {
      // The stretch ends where one slot fewer would cover the order.
      window.longest = min(window.longest, window_on(slots - 1, @job, sheet).shortest - 1)
    }

    if not window.is_empty() { stretches.push(Stretch { window, slots }) }
  }

  stretches
}

// The stretches for two sets of jobs together.
fn combine(first: [Stretch], second: [Stretch], sheet: Sheet) -> List<Stretch> {
  var both = List<Stretch>(), i = 0, j = 0
  while i < first.size and j < second.size {
    window = first[i].window.overlap(second[j].window)
    slots = first[i].slots + second[j].slots
    if not window.is_empty() and slots <= sheet.slots { both.push(Stretch { window, slots }) }
    if first[i].window.longest < second[j].window.longest { i += 1 } else { j += 1 }
  }

  both
}

fn stretches_for(sheet: Sheet, entries: [Entry]) -> List<Stretch> {
  var stretches: List<Stretch> = [Stretch { window: runs.every_run, slots: 0 }]
  for entry in entries {
    stretches = combine(stretches, entry.stretches(sheet), sheet)
  }

  stretches
}

// ## Choosing slots

// The placements start with these jobs, and those that gave their slots have them.
spec fn keeps(placements: [Placement], entries: [Entry]) -> Bool {
  entries.size <= placements.size and every at, entry in entries {
    placements[at].job == entry.job and (entry.slots is none or entry.slots == placements[at].slots)
  }
}

// An open job gets the fewest slots that cover its order.
fn Entry.placed_for(self, run: RunLength, sheet: Sheet) -> Placement {
  claim result.job == @job and (@slots is none or @slots == result.slots)

  if @slots is some(given) { return Placement { job: @job, slots: given } }
  good_sheets = runs.copies(run, sheet.spoilage, 1)
  if good_sheets < 1 { panic("a run that works has a good sheet") }
  slots = Slots.of(@job.quantity.ceil_div(good_sheets)) else panic("a run that works has room")
  Placement { job: @job, slots }
}

// Gives the open jobs the slots that make the run shortest. Returns none if no choice works.
fn best(sheet: Sheet, entries: [Entry]) -> List<Placement>? {
  claim if result is some(placements) {
    placements.size == entries.size and keeps(placements, entries)
  }

  run = (try stretches_for(sheet, entries).first()).window.shortest
  entries.map(entry => entry.placed_for(run, sheet))
}

// The jobs to name when no choice works. From last to first, each is dropped if no choice works for
// those that would remain.
fn in_conflict(sheet: Sheet, entries: [Entry]) -> List<Entry> {
  // For each job, the stretches for all of those before it.
  var earlier = List<List<Stretch>>(), so_far = stretches_for(sheet, [])
  for entry in entries {
    earlier.push(so_far)
    so_far = combine(so_far, entry.stretches(sheet), sheet)
  }

  var kept = List<Entry>(), later = stretches_for(sheet, [])
  for at, entry in reverse entries {
    if not combine(earlier[at], later, sheet).is_empty() {
      kept.insert(0, entry)
      later = combine(entry.stretches(sheet), later, sheet)
    }
  }

  kept
}

// An accepted plan, in which every job has its slots.
pub data Plan { placements: List<Placement>, run_length: RunLength }

// Chooses slots for any open jobs, and judges them as a planner's own. Fails with a Refusal.
pub fn decide(sheet: Sheet, entries: [Entry]) -> Plan {
  require entries.size <= 1000
  claim if succeeds {
    result.placements.size == entries.size and keeps(result.placements, entries)
  }

  // Until its slots are chosen, an open job counts as one.
  var placements = entries.map(entry => Placement { job: entry.job, slots: entry.slots else 1 })
  if entries.any(entry => entry.slots is none) {
    plans.check_sharing(sheet, placements)
    placements = best(sheet, entries)
      else fail Refusal.no_slot_choice(in_conflict(sheet, entries).map(entry => entry.job.id))
  }

  run_length = plans.run_length(sheet, placements)
  Plan { placements, run_length }
}

// ## Filling

// The listed jobs, and then each waiting job that can join those before it within `longest_run`.
fn with_added(sheet: Sheet, listed: [Entry], waiting: [Job], longest_run: Int) -> List<Entry> {
  claim listed.is_prefix_of(result)

  var entries = copy listed, stretches = stretches_for(sheet, listed)
  for job in waiting {
    if job.sheet_id is not none or job.setup != sheet.setup { continue }

    entry = Entry { job, slots: none }
    joined = combine(stretches, entry.stretches(sheet), sheet)
    if joined.first() is some(stretch) and stretch.window.shortest <= longest_run {
      entries.push(entry)
      stretches = joined
    }
  }

  entries
}

// Like `decide`, but adds what it can of the waiting jobs, in their order.
pub fn fill(sheet: Sheet, listed: [Entry], waiting: [Job], longest_run: Int) -> Plan {
  require listed.size <= 1000
  claim if succeeds { keeps(result.placements, listed) }

  // The listed jobs have to be accepted by themselves.
  claim if succeeds { decide(sheet, listed) returned _ }

  _ = decide(sheet, listed)
  entries = with_added(sheet, listed, waiting, longest_run)
  if entries.size > 1000 { panic("a job is only added if there's a slot for it") }
  decide(sheet, entries)
}
