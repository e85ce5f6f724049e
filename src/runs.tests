fn job(quantity: Quantity, overrun_limit: OverrunLimit, slots: Slots) -> Demand {
  Demand { quantity, overrun_limit, slots }
}

test "the run covers the order that needs the most sheets" {
  expect run_length([job(1000, 0, 2), job(450, 50, 1)], 0) == 500
  expect run_length([job(450, 50, 1), job(1000, 0, 2)], 0) == 500
  expect run_length([], 5) == 0
}

test "spoiled sheets are rounded up" {
  expect run_length([job(1000, 0, 2)], 5) == 527  // 26.35 spoil, which leaves 500.
  expect copies(527, 5, 2) == 1000 and copies(526, 5, 2) == 998
  expect run_length([job(1, 0, 1)], 0.01) == 2
}

test "one copy over a limit is too many" {
  expect run_length([job(1000, 0, 2), job(450, 49, 1)], 0) is none
  expect run_length([job(101, 0, 2)], 0) is none
  expect run_length([job(101, 1, 2)], 0) == 51
}

test "the largest order at the worst spoilage" {
  expect run_length([job(1_000_000_000, 1_000_000_000, 1)], 99.99) == 10_000_000_000_000
}

test "both sides of a conflict are named, and a job that suits either isn't" {
  expect conflicts([job(100, 10, 1), job(100, 900, 1), job(500, 0, 1)], 0) == [true, false, true]
}

test "a job that no run suits is named alone" {
  expect conflicts([job(101, 0, 2), job(51, 9, 1), job(45, 6, 1)], 0) == [true, false, false]
}

test "jobs whose ranges only touch don't conflict" {
  expect conflicts([job(100, 10, 1), job(110, 0, 1)], 0) == [false, false]
}
