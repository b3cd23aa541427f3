test "an hour stays for the length of the window" {
  var window = Window(24)
  window.advance(90)
  window.charge(0, 10)
  for _ in 0..23 { window.advance(none) }
  expect window.usage == Usage { good: 90, spent: 10, hours_with_data: 1, hours_watched: 24 }

  window.advance(none)
  expect window.usage == Usage { hours_watched: 24 }
  expect window.is_empty()
}

test "hours before the first count aren't watched, and one with no good requests is data" {
  var window = Window(24)
  hours: List<Tally?> = [none, none, 0, none, 5]
  for good in hours { window.advance(good) }
  expect window.usage
    == Usage { good: 5, hours_with_data: 2, hours_watched: 3, has_latest_hour: true }
}

test "a late charge leaves with the hour that it's for" {
  var window = Window(24)
  window.charge(24, 100)
  window.charge(23, 7)
  window.charge(3, 5)
  window.charge(3, -2)
  expect window.usage.spent == 10 and not window.is_empty()

  window.advance(none)
  expect window.usage.spent == 3
}
