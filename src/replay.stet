// Replays one service hour by hour. Each hour is judged when it ends, on what was known then.
import ./budget { Policy, Tally, Usage }
import ./catalog { Account }
import ./charges { Posting }
import ./records { Count, Hour, Task }
import ./standing { Standing }
import ./window { Window }

// A new standing, and the figures that led to it.
pub data Change { at: Hour, standing: Standing, usage: Usage }

// One service's progress through the replay.
pub type Track {
  pub readonly policy: Policy,
  pub readonly tasks: List<Task>,
  pub readonly window: Window,
  pub readonly standing: Standing = :caution,  // nothing is known to be well before the first count
  pub readonly history: List<Change> = [],
}
  claim @standing == (@history.last()?.standing else :caution)
  claim if @policy.is_overspent(@window.usage) { @standing == :frozen }
  claim every at in 1..@history.size {
    if @history[at - 1].standing == :frozen { is_earned_thaw(@policy, @tasks, @history[at]) }
  }

pub spec fn is_earned_thaw(policy: Policy, tasks: [Task], change: Change) -> Bool {
  policy.has_recovered(change.usage)
    and policy.has_enough_data(change.usage)
    and change.usage.has_latest_hour
    and not tasks.any(task => task.holds_freeze(change.at))
}

// Returns the service as it stands at `end`. `postings` are its budget's, in order of time.
pub fn replay(account: Account, postings: [Posting], end: Hour) -> Track {
  claim result.policy == account.service.policy and result.tasks == account.tasks

  policy = account.service.policy
  var track = Track { policy, tasks: account.tasks, window: Window(policy.window_days) }
  var pending = Pending { counts: account.counts, postings }
  var next = pending.next_hour()
  while next is some(now) and now <= end {
    track.end_hour(now, pending.take_good(now), pending.take_postings(now))

    // Skipping the empty stretches keeps a date far in the past or future from costing time.
    next = if track.window.is_empty() { pending.next_hour() } else { now + 1h }
  }

  track
}

fn Track.end_hour(edit self, now: Hour, good: Tally?, postings: [Posting]) {
  claim @policy == old @policy and @tasks == old @tasks

  @window.advance(good)
  for posting in postings {
    @window.charge((now - posting.hour) / 1h - 1, posting.failures)
  }

  standing = @standing.next(@policy, @window.usage, @tasks.any(task => task.holds_freeze(now)))
  if standing != @standing {
    @history.push(Change { at: now, standing, usage: @window.usage })
  }

  @standing = standing
}

// What the replay hasn't reached yet.
type Pending { counts: [Count], postings: [Posting] }

// The end of the next hour in which anything is counted or posted.
fn Pending.next_hour(self) -> Hour? {
  counted = @counts.first().map(count => count.hour + 1h)
  posted = @postings.first().map(posting => posting.at.round_up(1h))
  if counted is some(a) and posted is some(b) { min(a, b) } else { counted else posted }
}

// The good requests of the hour that ends at `now`, or none if it has no data.
fn Pending.take_good(edit self, now: Hour) -> Tally? {
  count = try @counts.first()
  if count.hour + 1h != now { return none }
  good = count.good
  @counts = @counts[1..]
  good
}

fn Pending.take_postings(edit self, now: Hour) -> [Posting] {
  due = @postings[..@postings.partition_point(posting => posting.at <= now)]
  @postings = @postings[due.size..]
  due
}
