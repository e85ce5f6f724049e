// Decides every plan, whether it's saved or previewed. `decide` chooses the slots of any open jobs,
// and has plans.stet judge the result. `fill` does the same, and then adds waiting jobs. The code
// before those two finds the runs that work when some slots are left to the service.
//
// At any one run, the best choice for an open job is the fewest slots that cover its order, since
// more would only add to its overrun and take up room. So there's no need to search the choices.
// The runs that work fall into stretches, over each of which those fewest slots stay the same.
must not panic

import ./plans { Job, Placement, Refusal, Sheet }
import ./runs { RunLength, Slots, Window }

// A job in a plan. It's open if `slots` is none.
pub data Entry { job: Job, slots: Slots? }

// ## The rules, as the claims state them

// The placements start with these jobs, and those that gave their slots have them.
spec fn keeps(placements: [Placement], entries: [Entry]) -> Bool {
  entries.size <= placements.size and every at, entry in entries {
    placements[at].job == entry.job and (entry.slots is none or entry.slots == placements[at].slots)
  }
}

// The placements are a choice of slots for just these jobs, which fits the sheet and suits the run.
spec fn works(placements: [Placement], run: Int, sheet: Sheet, entries: [Entry]) -> Bool {
  placements.size == entries.size
    and keeps(placements, entries)
    and placements.sum(placed => placed.slots) <= sheet.slots
    and plans.suits_all(run, sheet, placements)
}

// ## One run at a time

// A job's given slots, or else the fewest that cover its order. If no sheet is good, none do.
spec fn needed(entry: Entry, run: Int, sheet: Sheet) -> Int {
  claim result >= 1

  if entry.slots is some(given) { return given }
  entry.job.quantity.ceil_div(max(runs.yield_of(run, sheet.spoilage, 1), 1))
}

spec fn is_suited(entry: Entry, run: Int, sheet: Sheet) -> Bool {
  entry.job.quantity
    <= runs.yield_of(run, sheet.spoilage, needed(entry, run, sheet))
    <= entry.job.quantity + entry.job.overrun_limit
}

spec fn all_needed(entries: [Entry], run: Int, sheet: Sheet) -> Int {
  entries.sum(entry => needed(entry, run, sheet))
}

spec fn can_run(entries: [Entry], run: Int, sheet: Sheet) -> Bool {
  all_needed(entries, run, sheet) <= sheet.slots
    and every entry in entries { is_suited(entry, run, sheet) }
}

// If any choice works for a run, so does the one with the fewest slots.
proof fn fewest_will_do(placements: [Placement], run: Int, sheet: Sheet, entries: [Entry]) {
  require works(placements, run, sheet, entries)
  claim can_run(entries, run, sheet)

  prove every at, entry in entries {
    needed(entry, run, sheet) <= placements[at].slots and is_suited(entry, run, sheet)
  }
}

// ## Stretches

// Runs that work for some jobs, and how many slots those jobs then take in all. A list of these has
// the shortest runs first. Each takes fewer slots than the one before, so there are 1,000 at most.
data Stretch { window: Window, slots: SlotCount }
type SlotCount = Int where 0 <= it <= 1000

spec fn is_in_order(stretches: [Stretch]) -> Bool {
  every at, stretch in stretches {
    not stretch.window.is_empty()
      and every earlier in 0..at { stretches[earlier].window.longest < stretch.window.shortest }
  }
}

// The stretches have just the runs that work for these jobs.
spec fn describe(stretches: [Stretch], entries: [Entry], sheet: Sheet) -> Bool {
  is_in_order(stretches)
    and (every stretch in stretches {
      every run: RunLength {
        if stretch.window.has(run) {
          can_run(entries, run, sheet) and stretch.slots == all_needed(entries, run, sheet)
        }
      }
    })
    and every run: RunLength {
      if can_run(entries, run, sheet) {
        any stretch in stretches { stretch.window.has(run) }
      }
    }
}

fn window_on(slots: Slots, job: Job, sheet: Sheet) -> Window {
  runs.window(job.demand(slots), sheet.spoilage)
}

// The runs that suit this job, and for which it takes just this many slots.
fn Entry.window_taking(self, slots: Slots, sheet: Sheet) -> Window {
  proved require @slots is none or @slots == slots
  claim every run: RunLength {
    result.has(run) == (is_suited(self, run, sheet) and needed(self, run, sheet) == slots)
  }

  var window = window_on(slots, @job, sheet)
  if @slots is none and slots > 1 {
    // It ends where one slot fewer would cover the order.
    window.longest = min(window.longest, window_on(slots - 1, @job, sheet).shortest - 1)
  }

  window
}

// The stretches for one job by itself.
fn Entry.stretches(self, sheet: Sheet) -> List<Stretch> {
  claim is_in_order(result)
  claim every stretch in result {
    every run: RunLength {
      if stretch.window.has(run) {
        is_suited(self, run, sheet) and stretch.slots == needed(self, run, sheet)
      }
    }
  }

  claim every run: RunLength {
    if is_suited(self, run, sheet) and needed(self, run, sheet) <= sheet.slots {
      any stretch in result { stretch.window.has(run) }
    }
  }

  var stretches = List<Stretch>()
  (fewest, most) = (@slots else 1, @slots else sheet.slots)
  for slots in reverse fewest..most + 1 {
    invariant every stretch in stretches {
      stretch.slots >= slots and every run: RunLength {
        if stretch.window.has(run) {
          is_suited(self, run, sheet) and stretch.slots == needed(self, run, sheet)
        }
      }
    }

    invariant every run: RunLength {
      if is_suited(self, run, sheet) and slots <= needed(self, run, sheet) <= most {
        any stretch in stretches { stretch.window.has(run) }
      }
    }

    window = @window_taking(slots, sheet)
    if not window.is_empty() {
      prove every stretch in stretches { stretch.window.longest < window.shortest } by {
        longer_needs_fewer(self, stretch.window.longest, window.shortest, sheet)
      }

      stretches.push(Stretch { window, slots })
    }
  }

  stretches
}

proof fn longer_needs_fewer(entry: Entry, run: RunLength, other: RunLength, sheet: Sheet) {
  claim if run >= other { needed(entry, run, sheet) <= needed(entry, other, sheet) }
}

// The two have runs in common, and room on the sheet together.
spec fn can_join(a: Stretch, b: Stretch, sheet: Sheet) -> Bool {
  not a.window.overlap(b.window).is_empty() and a.slots + b.slots <= sheet.slots
}

spec fn is_join(stretch: Stretch, a: Stretch, b: Stretch) -> Bool {
  stretch.window == a.window.overlap(b.window) and stretch.slots == a.slots + b.slots
}

// The stretches for two sets of jobs together.
fn combine(first: [Stretch], second: [Stretch], sheet: Sheet) -> List<Stretch> {
  proved require is_in_order(first), is_in_order(second)
  claim is_in_order(result)
  claim every stretch in result {
    any a in first {
      any b in second { can_join(a, b, sheet) and is_join(stretch, a, b) }
    }
  }

  claim every a in first {
    every b in second {
      if can_join(a, b, sheet) {
        any stretch in result { is_join(stretch, a, b) }
      }
    }
  }

  var both = List<Stretch>(), i = 0, j = 0
  while i < first.size and j < second.size {
    invariant if i < first.size and j < second.size {
      every stretch in both {
        stretch.window.longest < max(first[i].window.shortest, second[j].window.shortest)
      }
    }

    // The stretch that ends first can't meet any later one, so passing it loses no pair.
    invariant every x, a in first {
      every y, b in second {
        if (x < i or y < j) and can_join(a, b, sheet) {
          any stretch in both { is_join(stretch, a, b) }
        }
      }
    }

    window = first[i].window.overlap(second[j].window)
    slots = first[i].slots + second[j].slots
    if not window.is_empty() and slots <= sheet.slots { both.push(Stretch { window, slots }) }
    if first[i].window.longest < second[j].window.longest { i += 1 } else { j += 1 }
  }

  both
}

// Combining with one more job's stretches gives the stretches for all of them.
proof fn one_more_job(stretches: [Stretch], entries: [Entry], entry: Entry, sheet: Sheet) {
  require describe(stretches, entries, sheet)
  claim describe(combine(stretches, entry.stretches(sheet), sheet), entries + [entry], sheet)
}

fn stretches_for(sheet: Sheet, entries: [Entry]) -> List<Stretch> {
  claim describe(result, entries, sheet)

  var stretches: List<Stretch> = [Stretch { window: runs.every_run, slots: 0 }]
  for at, entry in entries {
    proof one_more_job(stretches, entries[..at], entry, sheet)
    stretches = combine(stretches, entry.stretches(sheet), sheet)
  }

  stretches
}

// ## Choosing slots

// An open job gets the fewest slots that cover its order.
fn Entry.placed_for(self, run: RunLength, sheet: Sheet) -> Placement {
  proved require is_suited(self, run, sheet), needed(self, run, sheet) <= sheet.slots
  claim result.job == @job and result.slots == needed(self, run, sheet)

  slots: Slots = @slots else @job.quantity.ceil_div(runs.copies(run, sheet.spoilage, 1))
  Placement { job: @job, slots }
}

// Gives the open jobs the slots that make the run shortest. Returns none if no choice works.
fn best(sheet: Sheet, entries: [Entry]) -> List<Placement>? {
  claim if result is none {
    every run: RunLength { not can_run(entries, run, sheet) }
  }

  claim if result is some(placements) {
    any run: RunLength {
      works(placements, run, sheet, entries)
        and (every at, entry in entries { placements[at].slots == needed(entry, run, sheet) })
        and every shorter in 0..run { not can_run(entries, shorter, sheet) }
    }
  }

  run = (try stretches_for(sheet, entries).first()).window.shortest
  placements = entries.map(entry => entry.placed_for(run, sheet))
  prove works(placements, run, sheet, entries)
  placements
}

// The jobs that `no_slot_choice` names. From last to first, each is dropped if no choice works for
// those that would remain.
fn no_slot_choice_jobs(sheet: Sheet, entries: [Entry]) -> List<Entry> {
  // For each job, the stretches for all of those before it.
  var earlier = List<List<Stretch>>(), so_far = stretches_for(sheet, [])
  for entry in entries {
    earlier.push(so_far)
    so_far = combine(so_far, entry.stretches(sheet), sheet)
  }

  var kept = List<Entry>(), later = stretches_for(sheet, [])
  for at, entry in reverse entries {
    if not combine(earlier[at], later, sheet).is_empty() {
      kept.insert(0, entry)
      later = combine(entry.stretches(sheet), later, sheet)
    }
  }

  kept
}

// ## Deciding a plan

// An accepted plan, in which every job has its slots.
pub data Plan { placements: List<Placement>, run_length: RunLength }

// Chooses slots for any open jobs, and judges them as a planner's own. Fails with a Refusal.
pub fn decide(sheet: Sheet, entries: [Entry]) -> Plan {
  require entries.size <= 1000
  claim if succeeds {
    works(result.placements, result.run_length, sheet, entries)
      and plans.may_share(sheet, result.placements)
  }

  // A plan that some choice suits is never refused, and no choice gives a shorter run.
  claim every choice: List<Placement>, run: Int {
    if works(choice, run, sheet, entries) and plans.may_share(sheet, choice) {
      succeeds and result.run_length <= run
    }
  }

  // No open job has a slot that it could do without.
  claim if succeeds {
    every at, placed in result.placements {
      entries[at].slots is not none
        or runs.yield_of(result.run_length, sheet.spoilage, placed.slots - 1) < placed.job.quantity
    }
  }

  // `no_slot_choice` takes the place of `no_run_length` in just the plans that have an open job.
  spec has_open_job = any entry in entries { entry.slots is none }
  claim if fails Refusal.no_run_length(_) { not has_open_job }
  claim if fails Refusal.no_slot_choice(_) {
    has_open_job
      and every choice: List<Placement>, run: Int { not works(choice, run, sheet, entries) }
  }

  // The rules accept every plan that's returned. If the jobs all give their slots, a refusal is the
  // very one that the rules give those slots.
  claim if succeeds {
    plans.run_length(sheet, result.placements) returned result.run_length
  }

  spec given = entries.map(entry => Placement { job: entry.job, slots: entry.slots else 1 })
  claim if not has_open_job and fails refusal { plans.run_length(sheet, given) failed refusal }

  prove every choice: List<Placement>, run: Int {
    if works(choice, run, sheet, entries) { can_run(entries, run, sheet) }
  } by {
    fewest_will_do(choice, run, sheet, entries)
  }

  // Until its slots are chosen, an open job counts as one.
  var placements = entries.map(entry => Placement { job: entry.job, slots: entry.slots else 1 })
  if entries.any(entry => entry.slots is none) {
    plans.check_sharing(sheet, placements)
    placements = best(sheet, entries) else fail Refusal.no_slot_choice(
      no_slot_choice_jobs(sheet, entries).map(entry => entry.job.id)
    )
  }

  run_length = plans.run_length(sheet, placements)
  Plan { placements, run_length }
}

// ## Filling

spec fn is_waiting_for(job: Job, sheet: Sheet) -> Bool {
  job.sheet_id is none and job.setup == sheet.setup
}

// The listed jobs, and then each waiting job that can join those before it within `longest_run`.
fn with_added(sheet: Sheet, listed: [Entry], waiting: [Job], longest_run: Int) -> List<Entry> {
  claim listed.is_prefix_of(result)
  claim every at in listed.size..result.size {
    waiting.has(result[at].job) and is_waiting_for(result[at].job, sheet)
  }

  claim if result.size > listed.size {
    any run: RunLength { run <= longest_run and can_run(result, run, sheet) }
  }

  var entries = copy listed, stretches = stretches_for(sheet, listed)
  for job in waiting {
    // The stretches keep every run that still works, so open slots are chosen afresh each time.
    invariant describe(stretches, entries, sheet)

    if job.sheet_id is not none or job.setup != sheet.setup { continue }

    entry = Entry { job, slots: none }
    proof one_more_job(stretches, entries, entry, sheet)
    joined = combine(stretches, entry.stretches(sheet), sheet)
    if joined.first() is some(stretch) and stretch.window.shortest <= longest_run {
      entries.push(entry)
      stretches = joined
      prove can_run(entries, stretch.window.shortest, sheet)
    }
  }

  entries
}

// Like `decide`, but adds what it can of the waiting jobs, in their order.
pub fn fill(sheet: Sheet, listed: [Entry], waiting: [Job], longest_run: Int) -> Plan {
  require listed.size <= 1000
  claim if succeeds { keeps(result.placements, listed) }
  claim if succeeds {
    plans.run_length(sheet, result.placements) returned result.run_length
  }

  claim if succeeds and result.placements.size > listed.size { result.run_length <= longest_run }
  claim if succeeds {
    every at in listed.size..result.placements.size { waiting.has(result.placements[at].job) }
  }

  // The plan is accepted exactly when the listed jobs are, and otherwise gets their refusal.
  claim succeeds == (decide(sheet, listed) returned _)
  claim if fails refusal { decide(sheet, listed) failed refusal }

  alone = decide(sheet, listed)
  entries = with_added(sheet, listed, waiting, longest_run)
  if entries.size == listed.size { return alone }

  prove every run: RunLength {
    if can_run(entries, run, sheet) {
      entries.size <= 1000 and any choice: List<Placement> {
        works(choice, run, sheet, entries) and plans.may_share(sheet, choice)
      }
    }
  } by {
    spec choice = entries.map(entry => entry.placed_for(run, sheet))
    prove works(choice, run, sheet, entries) and plans.may_share(sheet, choice)
  }

  decide(sheet, entries)
}
