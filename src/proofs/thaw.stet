// Why trying the best case is enough to find the earliest thaw.
part of thaw

// Whether `later` is `window` after some more hours, each with `hourly_good` and no failures.
spec fn is_ahead(later: Window, window: Window, hours: Int, hourly_good: Int) -> Bool {
  watched = window.usage.hours_watched
  later.slots.size == window.slots.size
    and min(later.usage.hours_watched, later.slots.size) == min(watched + hours, later.slots.size)
    and every latest in hours..=later.slots.size {
      later.good_in(latest) == window.good_in(latest - hours) + hours * hourly_good
        and later.spent_in(latest) == window.spent_in(latest - hours)
        and later.data_in(latest) == window.data_in(latest - hours) + hours
    }
}

proof fn ahead_is_best_case(later: Window, window: Window, hours: Int, hourly_good: Int) {
  require is_ahead(later, window, hours, hourly_good), hours <= later.slots.size
  require later.usage.has_latest_hour, later.usage.hours_watched <= later.slots.size
  claim is_best_case(later.usage, window, hours, hourly_good)

  prove later.usage.spent == later.spent_in(later.slots.size)
}

proof fn no_future_beats_the_best(track: Track, best: Usage, hours: Int, hourly_good: Int) {
  require hours >= 1, is_best_case(best, track.window, hours, hourly_good)
  require Standing.frozen.due(track.policy, best, false) == :frozen
  claim stays_frozen(track, hours, hourly_good)

  prove every usage: Usage {
    if is_possible(usage, track.window, hours, hourly_good) {
      Standing.frozen.due(track.policy, usage, false) == :frozen
    }
  } by {
    worse_never_recovers(track.policy, best, usage)
  }
}

// A failure earns some allowance too, but always less than it spends.
proof fn worse_never_recovers(policy: Policy, best: Usage, worse: Usage) {
  require worse.good <= best.good, worse.spent >= best.spent

  spec rate = (1_000_000 - policy.target.units) * policy.exit_below
  claim if worse.spent * 100_000_000 < (worse.good + worse.spent) * rate {
    best.spent * 100_000_000 < (best.good + best.spent) * rate
  }
}
