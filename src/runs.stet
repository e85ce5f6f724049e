// How many sheets to run. Each order is suited by an unbroken range of run lengths, so the orders
// on a sheet are suited by the overlap of their ranges.
must not panic

pub type Quantity = Int where 1 <= it <= 1_000_000_000
pub type OverrunLimit = Int where 0 <= it <= 1_000_000_000
pub type Slots = Int where 1 <= it <= 1000

// The percentage of sheets that are ruined.
pub type Spoilage = Decimal(2) where 0 <= it < 100

// All of the sheets, in a Spoilage's units.
const whole = 10_000

// No order is suited by more: the most copies that one accepts, in one slot, at the worst spoilage.
const max_run = 2_000_000_001 * whole

pub type RunLength = Int where 0 <= it <= max_run

// What one job asks of a run. Each good sheet gives it a copy for each of its slots.
pub data Demand { quantity: Quantity, overrun_limit: OverrunLimit, slots: Slots }

// ## The rule, as the claims state it

// A sheet that's partly ruined is ruined, so spoiled sheets are rounded up.
pub spec fn yield_of(run: Int, spoilage: Spoilage, slots: Int) -> Int {
  slots * (run - (run * spoilage.units).ceil_div(10_000))
}

pub spec fn suits(run: Int, spoilage: Spoilage, demand: Demand) -> Bool {
  demand.quantity <= yield_of(run, spoilage, demand.slots) <= demand.quantity + demand.overrun_limit
}

// ## Working it out

// The good copies that a job gets from a run.
pub fn copies(run: RunLength, spoilage: Spoilage, slots: Slots) -> Int {
  claim result == yield_of(run, spoilage, slots)

  slots * (run * (whole - spoilage.units) / whole)
}

// The run lengths from `shortest` to `longest`. There are none if `longest` is the smaller.
pub data Window { shortest: RunLength, longest: RunLength }

pub const every_run = Window { shortest: 0, longest: max_run }

pub fn Window.has(self, run: Int) -> Bool { @shortest <= run <= @longest }

pub fn Window.is_empty(self) -> Bool { @longest < @shortest }

pub fn Window.overlap(self, other: Window) -> Window {
  Window { shortest: max(@shortest, other.shortest), longest: min(@longest, other.longest) }
}

// The run lengths that suit one job.
pub fn window(demand: Demand, spoilage: Spoilage) -> Window {
  claim every run: Int { result.has(run) == suits(run, spoilage, demand) }

  kept = whole - spoilage.units
  fewest_good = demand.quantity.ceil_div(demand.slots)
  most_good = (demand.quantity + demand.overrun_limit) / demand.slots
  Window {
    shortest: (fewest_good * whole).ceil_div(kept),
    longest: ((most_good + 1) * whole - 1) / kept,
  }
}

// Each end is the tightest that any of these jobs sets.
spec fn is_tightest(shared: Window, demands: [Demand], spoilage: Spoilage) -> Bool {
  (every demand in demands {
    window(demand, spoilage).shortest <= shared.shortest
      and shared.longest <= window(demand, spoilage).longest
  })
    and (shared.shortest == 0
      or any demand in demands { window(demand, spoilage).shortest == shared.shortest })
    and (shared.longest == max_run
      or any demand in demands { window(demand, spoilage).longest == shared.longest })
}

// The run lengths that suit all of these jobs.
pub fn shared_window(demands: [Demand], spoilage: Spoilage) -> Window {
  claim every run: RunLength {
    result.has(run) == every demand in demands { suits(run, spoilage, demand) }
  }

  claim is_tightest(result, demands, spoilage)

  var shared = every_run
  for demand in demands { shared = shared.overlap(window(demand, spoilage)) }

  shared
}

// The shortest run that suits all of these jobs, if any does.
pub fn run_length(demands: [Demand], spoilage: Spoilage) -> RunLength? {
  claim if result is some(run) {
    every demand in demands { suits(run, spoilage, demand) }
  }

  // No run is overlooked, and no paper is wasted.
  claim every other: Int {
    if other >= 0 and every demand in demands { suits(other, spoilage, demand) } {
      result is some(run) and run <= other
    }
  }

  // Rounding never leaves a customer short: the exact share of good copies covers their order.
  claim if result is some(run) {
    every demand in demands {
      run * demand.slots * (10_000 - spoilage.units) >= demand.quantity * 10_000
    }
  }

  shared = shared_window(demands, spoilage)
  if shared.is_empty() { none } else { shared.shortest }
}

// ## When no run suits

pub spec fn can_share(a: Demand, b: Demand, spoilage: Spoilage) -> Bool {
  any run: Int { suits(run, spoilage, a) and suits(run, spoilage, b) }
}

// A job is in conflict if no run suits it even by itself, or if it can't share one with another
// job. A job that nothing suits can't share with anyone, so it doesn't count against the others.
pub spec fn is_in_conflict(demand: Demand, demands: [Demand], spoilage: Spoilage) -> Bool {
  not can_share(demand, demand, spoilage) or any other in demands {
    can_share(other, other, spoilage) and not can_share(demand, other, spoilage)
  }
}

// Says for each job whether it's in conflict.
pub fn conflicts(demands: [Demand], spoilage: Spoilage) -> List<Bool> {
  claim result.size == demands.size
  claim every at, demand in demands { result[at] == is_in_conflict(demand, demands, spoilage) }

  possible = demands.filter(demand => not window(demand, spoilage).is_empty())
  tightest = shared_window(possible, spoilage)
  proof windows_decide(spoilage)
  demands.map(demand => {
    own = window(demand, spoilage)
    own.is_empty() or own.longest < tightest.shortest or tightest.longest < own.shortest
  })
}

proof fn windows_decide(spoilage: Spoilage) {
  claim every a: Demand, b: Demand {
    can_share(a, b, spoilage) == not window(a, spoilage).overlap(window(b, spoilage)).is_empty()
  } by {
    spec run = max(window(a, spoilage).shortest, window(b, spoilage).shortest)
    prove window(a, spoilage).has(run) == suits(run, spoilage, a)
  }
}

// There's always a job to name: if no run suits them all, one or two of them are enough to show it.
pub proof fn some_job_is_to_blame(demands: [Demand], spoilage: Spoilage) {
  claim (run_length(demands, spoilage) is none)
    == any demand in demands { is_in_conflict(demand, demands, spoilage) }
}
