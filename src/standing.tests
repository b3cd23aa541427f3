import ./budget { Requests }

const policy = Policy { target: 99.9 }

// A full window of a million requests, which allow 1,000 failures.
fn spending(spent: Requests) -> Usage {
  Usage {
    good: 1_000_000 - spent,
    spent,
    hours_with_data: 672,
    hours_watched: 672,
    has_latest_hour: true,
  }
}

test "spending leads through caution to a freeze" {
  expect Standing.normal.next(policy, spending(750), false) == :normal
  expect Standing.normal.next(policy, spending(751), false) == :caution
  expect Standing.caution.next(policy, spending(750), false) == :normal
  expect Standing.caution.next(policy, spending(1000), false) == :caution
  expect each(Standing.all).next(policy, spending(1001), false) == :frozen
}

test "a freeze lifts with a recovered budget and no open tasks" {
  expect Standing.frozen.next(policy, spending(500), false) == :frozen
  expect Standing.frozen.next(policy, spending(499), true) == :frozen
  expect Standing.frozen.next(policy, spending(499), false) == :normal
  expect Standing.frozen.next(Policy { ..policy, exit_below: 90 }, spending(800), false) == :caution
}

test "an open task doesn't start a freeze" {
  expect Standing.normal.next(policy, spending(0), true) == :normal
}

test "an hour without data leaves a clean budget's standing as it was" {
  before = each(Standing.all)
  expect before.next(policy, Usage { ..spending(0), has_latest_hour: false }, false) == before
}

test "too little data brings caution, and holds a freeze" {
  patchy = Usage { ..spending(0), hours_with_data: 604 }
  expect Standing.normal.next(policy, patchy, false) == :caution
  expect Standing.frozen.next(policy, patchy, false) == :frozen
}

test "every obstacle is listed" {
  expect obstacles(policy, Usage {}, true) == [:spending, :coverage, :latest_hour, :tasks]
  expect obstacles(policy, spending(600), false) == [:spending]
  expect obstacles(policy, spending(0), false).is_empty()
}
