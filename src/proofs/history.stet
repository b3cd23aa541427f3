// Why the history is right for every hour, though the replay skips some.
part of replay

spec fn is_judged_at(history: [Change], account: Account, postings: [Posting], hour: Hour) -> Bool {
  every usage: Usage {
    if is_true_usage(usage, account, postings, hour) { is_judged(history, account, usage, hour) }
  }
}

spec fn is_judged_until(
  history: [Change],
  account: Account,
  postings: [Posting],
  clock: Hour,
) -> Bool {
  every hour: Hour {
    if hour <= clock { is_judged_at(history, account, postings, hour) }
  }
}

// What the end of one hour does to the history.
spec fn has_judged(
  before: [Change],
  after: [Change],
  policy: Policy,
  tasks: [Task],
  usage: Usage,
  now: Hour,
) -> Bool {
  was = last_standing(before)
  standing = was.due(policy, usage, tasks.any(task => task.holds_freeze(now)))
  after == if standing == was { before } else { before + [Change { at: now, standing, usage }] }
}

// An empty window neither starts a freeze nor lifts one.
proof fn empty_is_judged(track: Track, account: Account, postings: [Posting], hour: Hour) {
  require shows(track.window, account, postings, hour), track.window.is_empty()
  require every change in track.history { change.at < hour }
  claim is_judged_at(track.history, account, postings, hour)

  usage_is_true(track.window, account, postings, hour)
}

proof fn judged_at_start(track: Track, account: Account, postings: [Posting]) {
  require shows(track.window, account, postings, first_hour),
    track.window.is_empty(),
    track.history.is_empty()
  claim is_judged_until(track.history, account, postings, first_hour)
}

proof fn skipped_are_judged(
  track: Track,
  pending: Pending,
  account: Account,
  postings: [Posting],
  next: Moment?,
  clock: Hour,
  later: Hour,
) {
  require account.is_in_order(), are_in_order(postings)
  require shows(track.window, account, postings, clock), pending.is_after(account, postings, clock)
  require is_next(next, track.window, pending, clock), not (next is some(now) and now <= later)
  require is_judged_until(track.history, account, postings, clock)
  require every change in track.history { change.at <= clock }
  claim is_judged_until(track.history, account, postings, later)

  prove every hour: Hour {
    if clock < hour <= later { is_judged_at(track.history, account, postings, hour) }
  } by {
    skip(track.window, pending, account, postings, next, clock, hour)
    empty_is_judged(track, account, postings, hour)
  }
}

proof fn one_more_judged(
  before: [Change],
  after: [Change],
  account: Account,
  postings: [Posting],
  usage: Usage,
  start: Hour,
  now: Hour,
) {
  require now - start == 1h, is_judged_until(before, account, postings, start)
  require every change in before { change.at <= start }
  require is_true_usage(usage, account, postings, now)
  require has_judged(before, after, account.service.policy, account.tasks, usage, now)
  claim is_judged_until(after, account, postings, now)

  prove every hour: Hour {
    if hour <= start { is_judged_at(after, account, postings, hour) }
  } by {
    prove after.filter(change => change.at < hour) == before.filter(change => change.at < hour)
    prove after.filter(change => change.at <= hour) == before.filter(change => change.at <= hour)
  }

  prove after.filter(change => change.at < now) == before
  prove is_judged(after, account, usage, now)
  prove is_judged_at(after, account, postings, now)
}
