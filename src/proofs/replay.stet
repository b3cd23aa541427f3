// Why the replay's window always holds the right hours.
part of replay

const longest_window = 65_535 * 24  // in hours

// The earliest hour that a Moment can hold, so nothing has been counted or posted by then.
pub const first_hour: Hour = Moment.from_seconds(-576_460_752_303).round_up(1h)

spec fn last_hours(hours: Int, end: Hour) -> Span {
  Span { end, length: min(max(hours, 0), longest_window) * 1h }
}

// The window is right at `clock`, and so is each shorter one, which is what will remain of it
// later.
spec fn shows(window: Window, account: Account, postings: [Posting], clock: Hour) -> Bool {
  window.slots.size == account.service.policy.window_hours()
    and window.usage.hours_watched
      == watched_hours(account.counts, last_hours(window.slots.size, clock))
    and window.usage.has_latest_hour == account.counts.any(count => clock - count.hour == 1h)
    and every hours in 0..=window.slots.size {
      window.good_in(hours) == good_requests(account.counts, last_hours(hours, clock))
        and window.data_in(hours) == counted_hours(account.counts, last_hours(hours, clock))
        and window.spent_in(hours) == posted(postings, last_hours(hours, clock))
    }
}

// What's pending is all that comes after `clock`.
spec fn Pending.is_after(self, account: Account, postings: [Posting], clock: Hour) -> Bool {
  counted = account.counts.size - @counts.size
  done = postings.size - @postings.size
  counted >= 0
    and @counts == account.counts[counted..]
    and every at, count in account.counts { (at < counted) == (count.hour < clock) }
    and done >= 0
    and @postings == postings[done..]
    and every at, posting in postings { (at < done) == (posting.at <= clock) }
}

spec fn Pending.is_idle_until(self, hour: Hour) -> Bool {
  (@counts.size == 0 or hour <= @counts[0].hour) and (@postings.size == 0 or hour < @postings[0].at)
}

// Hours are only skipped while the window is empty and nothing arrives.
spec fn is_next(next: Moment?, window: Window, pending: Pending, clock: Hour) -> Bool {
  not (next is some(now) and now <= clock) and every hour: Hour {
    if clock < hour and not (next is some(now) and now <= hour) {
      window.is_empty() and pending.is_idle_until(hour)
    }
  }
}

// Whether `after` is `before` with one more hour, and with the postings that are due.
spec fn has_rolled(before: Window, after: Window, now: Hour, good: Tally?, due: [Posting]) -> Bool {
  watched = before.usage.hours_watched
  after.slots.size == before.slots.size
    and after.usage.has_latest_hour == (good is not none)
    and after.usage.hours_watched
      == if good is none and watched == 0 { 0 } else { min(watched + 1, after.slots.size) }
    and every hours in 1..=min(after.slots.size, longest_window) {
      after.good_in(hours) == before.good_in(hours - 1) + (good else 0)
        and after.data_in(hours) == before.data_in(hours - 1) + Int(good is not none)
        and after.spent_in(hours)
          == before.spent_in(hours - 1) + failures_in(due, last_hours(hours, now))
    }
}

spec fn failures_in(due: [Posting], span: Span) -> Int {
  due.sum(posting => if span.has(posting.hour) { posting.failures } else { 0 })
}

spec fn took_good(before: [Count], after: [Count], now: Hour, good: Tally?) -> Bool {
  if before.size > 0 and before[0].hour + 1h == now {
    good == before[0].good and after == before[1..]
  } else {
    good is none and after == before
  }
}

spec fn took_postings(before: [Posting], after: [Posting], now: Hour, due: [Posting]) -> Bool {
  before == due + after and every at, posting in before { (at < due.size) == (posting.at <= now) }
}

// `good` and `due` are all that arrives in the hour from `start` to `now`.
spec fn arrives(
  account: Account,
  postings: [Posting],
  start: Hour,
  now: Hour,
  good: Tally?,
  due: [Posting],
) -> Bool {
  (good else 0) == account.counts.sum(count => if count.hour == start { count.good } else { 0 })
    and Int(good is not none) == account.counts.count(count => count.hour == start)
    and due == postings.filter(posting => start < posting.at <= now)
}

proof fn at_start(window: Window, pending: Pending, account: Account, postings: [Posting]) {
  require window.slots.size == account.service.policy.window_hours(), window.usage == Usage {}
  require pending.counts == account.counts, pending.postings == postings
  claim shows(window, account, postings, first_hour)
  claim pending.is_after(account, postings, first_hour) and pending.is_idle_until(first_hour)
}

// The window stays right until the next hour that the loop visits.
proof fn skip(
  window: Window,
  pending: Pending,
  account: Account,
  postings: [Posting],
  next: Moment?,
  clock: Hour,
  later: Hour,
) {
  require account.is_in_order(), are_in_order(postings)
  require shows(window, account, postings, clock), pending.is_after(account, postings, clock)
  require is_next(next, window, pending, clock),
    clock <= later,
    not (next is some(now) and now <= later)
  claim shows(window, account, postings, later)
  claim pending.is_after(account, postings, later)

  if clock < later { stays_empty(window, account, postings, clock, later) }
}

proof fn stays_empty(
  window: Window,
  account: Account,
  postings: [Posting],
  clock: Hour,
  later: Hour,
) {
  require account.is_in_order(),
    shows(window, account, postings, clock),
    window.is_empty(),
    clock < later
  require every count in account.counts { count.hour < clock or later <= count.hour }
  require every posting in postings { posting.at <= clock or later < posting.at }
  claim shows(window, account, postings, later)

  prove every hours in 0..=window.slots.size {
    good_requests(account.counts, last_hours(hours, later)) == 0
      and counted_hours(account.counts, last_hours(hours, later)) == 0
  }

  prove every hours in 0..=window.slots.size {
    posted(postings, last_hours(hours, later)) == 0
  } by {
    overlap = max(hours - (later - clock) / 1h, 0)
    prove window.spent_in(overlap) == 0

    prove posted(postings, last_hours(hours, later)) == posted(postings, last_hours(overlap, clock))
  }
}

// What the loop takes from the pending lists is just what arrives in that hour.
proof fn taken(
  before: Pending,
  after: Pending,
  account: Account,
  postings: [Posting],
  start: Hour,
  now: Hour,
  good: Tally?,
  due: [Posting],
) {
  require account.is_in_order(), now - start == 1h, before.is_after(account, postings, start)
  require took_good(before.counts, after.counts, now, good)
  require took_postings(before.postings, after.postings, now, due)
  claim after.is_after(account, postings, now) and after.is_idle_until(now)
  claim arrives(account, postings, start, now, good, due)

  counted = account.counts.size - before.counts.size
  prove every at, count in account.counts {
    (count.hour == start) == (at == counted and good is not none)
  }

  prove every count in account.counts { (count.hour < now) == (count.hour <= start) }
  done = postings.size - before.postings.size
  prove postings == postings[..done] + due + after.postings
}

// A window that was right an hour ago is right again once it has rolled.
proof fn step(
  before: Window,
  after: Window,
  account: Account,
  postings: [Posting],
  start: Hour,
  now: Hour,
  good: Tally?,
  due: [Posting],
) {
  require account.is_in_order(), now - start == 1h, shows(before, account, postings, start)
  require arrives(account, postings, start, now, good, due),
    has_rolled(before, after, now, good, due)
  claim shows(after, account, postings, now)

  prove every hours in 1..=after.slots.size {
    after.good_in(hours) == good_requests(account.counts, last_hours(hours, now))
      and after.data_in(hours) == counted_hours(account.counts, last_hours(hours, now))
      and after.spent_in(hours) == posted(postings, last_hours(hours, now))
  } by {
    one_more_hour(
      account,
      postings,
      last_hours(hours - 1, start),
      last_hours(hours, now),
      start,
      now,
      good,
      due,
    )
  }
}

proof fn one_more_hour(
  account: Account,
  postings: [Posting],
  short: Span,
  long: Span,
  start: Hour,
  now: Hour,
  good: Tally?,
  due: [Posting],
) {
  require now - start == 1h,
    short.end == start,
    long.end == now,
    short.length >= 0s,
    long.length - short.length == 1h
  require arrives(account, postings, start, now, good, due)
  claim good_requests(account.counts, long) == good_requests(account.counts, short) + (good else 0)
  claim counted_hours(account.counts, long)
    == counted_hours(account.counts, short) + Int(good is not none)
  claim posted(postings, long) == posted(postings, short) + failures_in(due, long)

  prove every hour: Hour { long.has(hour) == (short.has(hour) or hour == start) }
}

proof fn usage_is_true(window: Window, account: Account, postings: [Posting], clock: Hour) {
  require shows(window, account, postings, clock)
  claim is_true_usage(window.usage, account, postings, clock)

  hours = window.slots.size
  prove window.usage.good == window.good_in(hours)
}
