const three_nines = Policy { target: 99.9 }

// A million requests, which allow 1,000 failures at three nines.
fn million(spent: Requests) -> Usage { Usage { good: 1_000_000 - spent, spent } }

test "spending the whole allowance isn't overspending" {
  expect three_nines.allowance_millionths(million(7)) == 1_000_000_000
  expect not three_nines.is_overspent(million(1000))
  expect three_nines.is_overspent(million(1001))
}

test "a threshold has to be passed, and not just reached" {
  expect not three_nines.is_running_low(million(750))
  expect three_nines.is_running_low(million(751))
  expect not three_nines.has_recovered(million(500))
  expect three_nines.has_recovered(million(499))
}

test "an allowance of less than one request can recover, but an empty window can't" {
  expect three_nines.has_recovered(Usage { good: 1 })
  expect not three_nines.has_recovered(Usage {})
  expect not three_nines.is_overspent(Usage {})
}

test "coverage is a share of the hours that were watched" {
  expect three_nines.has_enough_data(Usage { hours_with_data: 9, hours_watched: 10 })
  expect not three_nines.has_enough_data(Usage { hours_with_data: 89, hours_watched: 99 })
  expect not three_nines.has_enough_data(Usage {})
}
