import ./catalog { Setup }
import ./runs { OverrunLimit, Quantity, Spoilage }

fn setup() -> Setup { Setup { paper_id: 1, ink_ids: [1] } }

fn sheet_of(slots: Slots, spoilage: Spoilage = 0) -> Sheet {
  Sheet { id: 7, setup: setup(), slots, spoilage }
}

// Each order has a quantity, an overrun limit and perhaps slots. Their ids count from 1.
fn entries_of(orders: [(Quantity, OverrunLimit, Slots?)]) -> List<Entry> {
  List.filled_by(orders.size, at => {
    (quantity, overrun_limit, slots) = orders[at]
    Entry {
      job: Job { id: at + 1, setup: setup(), quantity, overrun_limit, sheet_id: none },
      slots,
    }
  })
}

fn best_slots(sheet: Sheet, entries: [Entry]) -> List<Int>? {
  (try best(sheet, entries)).map(placed => Int(placed.slots))
}

fn ids(entries: [Entry]) -> List<Int> { entries.map(entry => entry.job.id) }

test "a run that the slots allow is passed over if it breaks a limit" {
  expect best_slots(sheet_of(10), entries_of([(1000, 68, none), (600, 68, none)])) == [6, 4]
  expect best_slots(sheet_of(10), entries_of([(1000, 67, none), (600, 67, none)])) == [5, 3]
}

test "the smallest and the largest orders, at the worst spoilage" {
  entries = entries_of([(1, 1_000_000_000, none), (1_000_000_000, 0, none)])
  expect best_slots(sheet_of(1000, 99.99), entries) == [1, 800]
  expect best_slots(sheet_of(1000, 99.99), entries[..1]) == [1]
}

test "jobs whose own slots conflict are named without the open one" {
  entries = entries_of([(100, 900, none), (100, 0, 1), (200, 0, 1)])
  expect best(sheet_of(8), entries) is none
  expect ids(no_slot_choice_jobs(sheet_of(8), entries)) == [2, 3]
}

// ## Against a search of every choice

type Copies = Int where 1 <= it <= 60
type Extra = Int where 0 <= it <= 12
type Given = Int where 1 <= it <= 3
type Orders = List<(Copies, Extra, Given?)> where it.size <= 5
type Width = Int where 1 <= it <= 10

fn drawn(orders: Orders) -> List<Entry> {
  entries_of(
    orders.map(
      order => (Quantity(order.0), OverrunLimit(order.1), order.2.map(slots => Slots(slots)))
    )
  )
}

// Tries every choice as a planner would. Returns the shortest run, and the fewest slots for it.
fn search(sheet: Sheet, entries: [Entry], chosen: [Placement] = []) -> (Int, List<Int>)? {
  run = plans.run_length(sheet, chosen) catch _ { return none }
  next = entries.first() else return (Int(run), chosen.map(placed => Int(placed.slots)))

  var found = List<(Int, List<Int>)>()
  for slots in 1..=sheet.slots {
    if next.slots is some(given) and given != slots { continue }
    found.push(
      search(sheet, entries[1..], chosen + [Placement { job: next.job, slots }]) else continue
    )
  }

  found.sorted().first()
}

test "the best choice is the one that a search finds" (
  orders: Orders,
  width: Width,
  spoilage: Spoilage,
) {
  (sheet, entries) = (sheet_of(width, spoilage), drawn(orders))
  expect best_slots(sheet, entries) == search(sheet, entries).map(found => found.1)
}

test "the jobs that no_slot_choice names are those that a search leaves" (
  orders: Orders,
  width: Width,
  spoilage: Spoilage,
) {
  (sheet, entries) = (sheet_of(width, spoilage), drawn(orders))
  var left = copy entries
  for at in reverse 0..entries.size {
    others = left[..at] + left[at + 1..]
    if search(sheet, others) is none { left = others }
  }

  expect no_slot_choice_jobs(sheet, entries) == left
}

test "filling adds the jobs that a search would" (
  orders: Orders,
  width: Width,
  listed_count: Given,
  longest_run: Copies,
) {
  (sheet, entries) = (sheet_of(width, 5), drawn(orders))
  listed = entries.first_items(listed_count - 1)
  waiting = entries[listed.size..].map(entry => copy entry.job)
  var expected = copy listed
  for job in waiting {
    tried = expected + [Entry { job, slots: none }]
    if search(sheet, tried) is some((run, _)) and run <= longest_run { expected = tried }
  }

  expect with_added(sheet, listed, waiting, longest_run) == expected
}
