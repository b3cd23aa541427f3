// Replays one service hour by hour. Each hour is judged when it ends, on what was known then.
part proofs/replay, proofs/history

import ./account { Account }
import ./budget { Policy, Tally, Usage }
import ./charges { Posting, are_in_order, posted }
import ./records { Count, Hour, Span, Task }
import ./standing { Standing }
import ./window { Window }

// A new standing, and the figures that led to it.
pub data Change { at: Hour, standing: Standing, usage: Usage }

// One service's progress through the replay.
pub type Track {
  pub readonly policy: Policy,
  pub readonly tasks: List<Task>,
  pub readonly window: Window,
  pub readonly standing: Standing = :caution,  // nothing is known to be well before the first count
  pub readonly history: List<Change> = [],
}
  claim @standing == (@history.last()?.standing else :caution)
  claim if @policy.is_overspent(@window.usage) { @standing == :frozen }
  claim if @window.usage.hours_with_data == 0 { @standing != :normal }
  claim every at in 1..@history.size { @history[at - 1].standing != @history[at].standing }
  claim every at in 1..@history.size {
    if @history[at - 1].standing == :frozen { is_earned_thaw(@policy, @tasks, @history[at]) }
  }

pub spec fn is_earned_thaw(policy: Policy, tasks: [Task], change: Change) -> Bool {
  policy.has_recovered(change.usage)
    and policy.has_enough_data(change.usage)
    and change.usage.has_latest_hour
    and not tasks.any(task => task.holds_freeze(change.at))
}

// Whether these are the figures of a service's window that ends at `end`.
pub spec fn is_true_usage(usage: Usage, account: Account, postings: [Posting], end: Hour) -> Bool {
  span = Span { end, length: account.service.policy.window_length() }
  matches_counts(usage, account.counts, span) and usage.spent == posted(postings, span)
}

// Only a count can add good requests or an hour with data. `counts` are in order of time.
pub spec fn matches_counts(usage: Usage, counts: [Count], span: Span) -> Bool {
  usage.good == good_requests(counts, span)
    and usage.hours_with_data == counted_hours(counts, span)
    and usage.hours_watched == watched_hours(counts, span)
    and usage.has_latest_hour == counts.any(count => span.end - count.hour == 1h)
}

pub spec fn good_requests(counts: [Count], span: Span) -> Int {
  counts.sum(count => if span.has(count.hour) { count.good } else { 0 })
}

pub spec fn counted_hours(counts: [Count], span: Span) -> Int {
  counts.count(count => span.has(count.hour))
}

pub spec fn watched_hours(counts: [Count], span: Span) -> Int {
  first = counts.first() else return 0
  max(min(span.end - first.hour, span.length), 0s) / 1h
}

// Whether the history takes the step at `hour` that these figures and the service's tasks call for.
pub spec fn is_judged(history: [Change], account: Account, usage: Usage, hour: Hour) -> Bool {
  before = last_standing(history.filter(change => change.at < hour))
  after = last_standing(history.filter(change => change.at <= hour))
  has_open_tasks = account.tasks.any(task => task.holds_freeze(hour))
  after == before.due(account.service.policy, usage, has_open_tasks)
}

pub spec fn last_standing(history: [Change]) -> Standing { history.last()?.standing else :caution }

pub spec fn is_chronological(history: [Change]) -> Bool {
  every j in 0..history.size {
    every i in 0..j { history[i].at < history[j].at }
  }
}

// Returns the service as it stands at `end`. `postings` are its budget's, in order of time.
pub fn replay(account: Account, postings: [Posting], end: Hour) -> Track {
  proved require account.is_in_order() and are_in_order(postings)
  claim result.policy == account.service.policy and result.tasks == account.tasks
  claim is_true_usage(result.window.usage, account, postings, end)
  claim is_chronological(result.history)
  claim every change in result.history {
    change.at <= end and is_true_usage(change.usage, account, postings, change.at)
  }

  // No hour escapes the rules, even among those that the loop skips.
  claim every hour: Hour {
    every usage: Usage {
      if hour <= end and is_true_usage(usage, account, postings, hour) {
        is_judged(result.history, account, usage, hour)
      }
    }
  }

  policy = account.service.policy
  var track = Track { policy, tasks: account.tasks, window: Window(policy.window_hours()) }
  var pending = Pending { counts: account.counts, postings }
  var next = pending.next_hour()

  // The proof follows the hour up to which the track is right.
  spec var clock: Hour = first_hour
  proof at_start(track.window, pending, account, postings)
  proof judged_at_start(track, account, postings)
  while next is some(now) and now <= end {
    invariant track.policy == policy and track.tasks == account.tasks
    invariant clock <= end and shows(track.window, account, postings, clock)
    invariant pending.is_after(account, postings, clock)
    invariant is_next(next, track.window, pending, clock)
    invariant is_judged_until(track.history, account, postings, clock)
    invariant is_chronological(track.history)
    invariant every change in track.history {
      change.at <= clock and is_true_usage(change.usage, account, postings, change.at)
    }

    spec before = track
    spec waiting = pending
    spec start: Hour = now - 1h
    proof skip(track.window, pending, account, postings, next, clock, start)
    proof skipped_are_judged(track, pending, account, postings, next, clock, start)
    good = pending.take_good(now)
    due = pending.take_postings(now)
    track.end_hour(now, good, due)
    proof taken(waiting, pending, account, postings, start, now, good, due)
    proof step(before.window, track.window, account, postings, start, now, good, due)
    proof usage_is_true(track.window, account, postings, now)
    proof one_more_judged(
      before.history, track.history, account, postings, track.window.usage, start, now,
    )
    spec clock = now

    // Skipping the empty stretches keeps a date far in the past or future from costing time.
    next = if track.window.is_empty() { pending.next_hour() } else { now + 1h }
  }

  proof skip(track.window, pending, account, postings, next, clock, end)
  proof skipped_are_judged(track, pending, account, postings, next, clock, end)
  proof usage_is_true(track.window, account, postings, end)
  track
}

fn Track.end_hour(edit self, now: Hour, good: Tally?, postings: [Posting]) {
  claim @policy == old @policy and @tasks == old @tasks
  claim has_rolled(old @window, @window, now, good, postings)
  claim has_judged(old @history, @history, @policy, @tasks, @window.usage, now)

  roll(edit @window, now, good, postings)
  standing = @standing.next(@policy, @window.usage, @tasks.any(task => task.holds_freeze(now)))
  if standing != @standing {
    @history.push(Change { at: now, standing, usage: @window.usage })
  }

  @standing = standing
}

fn roll(edit window: Window, now: Hour, good: Tally?, postings: [Posting]) {
  claim has_rolled(old window, window, now, good, postings)

  window.advance(good)
  for posting in postings {
    window.charge((now - posting.hour) / 1h - 1, posting.failures)
  }
}

// What the replay hasn't reached yet.
type Pending { counts: [Count], postings: [Posting] }

// The end of the next hour in which anything is counted or posted.
fn Pending.next_hour(self) -> Hour? {
  claim every hour: Hour {
    @is_idle_until(hour) == not (result is some(next) and next <= hour)
  }

  counted = @counts.first().map(count => count.hour + 1h)
  posted = @postings.first().map(posting => posting.at.round_up(1h))
  if counted is some(a) and posted is some(b) { min(a, b) } else { counted else posted }
}

// The good requests of the hour that ends at `now`, or none if it has no data.
fn Pending.take_good(edit self, now: Hour) -> Tally? {
  claim @postings == old @postings
  claim took_good(old @counts, @counts, now, result)

  count = try @counts.first()
  if count.hour + 1h != now { return none }
  good = count.good
  @counts = @counts[1..]
  good
}

fn Pending.take_postings(edit self, now: Hour) -> [Posting] {
  claim @counts == old @counts
  claim if are_in_order(old @postings) { took_postings(old @postings, @postings, now, result) }

  due = @postings[..@postings.partition_point(posting => posting.at <= now)]
  @postings = @postings[due.size..]
  due
}
