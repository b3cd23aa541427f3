// Why an incident's hours without data are its hours less its counts.
part of warnings

spec fn counts_older_than(age: Int, account: Account, at: Hour) -> Int {
  account.counts.count(count => (at - count.hour) / 1h > age)
}

// No hour is counted twice.
proof fn one_hour_older(age: Int, account: Account, at: Hour) {
  require account.is_in_order()
  claim counts_older_than(age - 1, account, at) - counts_older_than(age, account, at)
    == Int(is_counted(account.counts, at, age))
}

// The gaps among the latest `hours` hours.
proof fn gaps_between(
  incident: Incident,
  account: Account,
  at: Hour,
  start: Int,
  end: Int,
  hours: Int,
) {
  require account.is_in_order(), 0 <= end < start, hours >= 0
  require start <= (at - incident.from) / 1h, hours <= start or start == (at - incident.from) / 1h
  require end == if incident.until is some(until) { max((at - until) / 1h, 0) } else { 0 }
  decreases hours

  spec reached = max(min(hours, start), end)
  claim range_list(1, hours + 1).count(age => is_gap(incident, account.counts, at, age))
    == reached
      - end
      - (counts_older_than(end, account, at) - counts_older_than(reached, account, at))

  if hours > 0 {
    gaps_between(incident, account, at, start, end, hours - 1)
    one_hour_older(hours, account, at)
  }
}
