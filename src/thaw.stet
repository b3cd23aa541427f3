// What a frozen service has to do to leave, and how soon it could.
part proofs/thaw

import ./budget { Policy, Tally, Usage }
import ./records { Hour, Task }
import ./replay { Track }
import ./standing { Obstacle, Standing, obstacles }
import ./window { Window }

pub data Thaw {
  obstacles: List<Obstacle>,
  open_tasks: List<Task>,

  // The best case: the tasks get done, nothing more fails, and every hour brings `hourly_good` good
  // requests. That's the most of any hour in the window, or 1 if there were none.
  earliest: Hour,
  hourly_good: Tally,
}

// Whether a window could have these figures after some more hours, if none of them has more than
// `hourly_good` good requests and nothing is refunded.
pub spec fn is_possible(usage: Usage, window: Window, hours: Int, hourly_good: Int) -> Bool {
  kept = window.slots.size - hours
  watched = window.usage.hours_watched
  usage.good <= window.good_in(kept) + hours * hourly_good
    and usage.spent >= window.spent_in(kept)
    and usage.hours_with_data <= window.data_in(kept) + hours
    and (watched == 0 or usage.hours_watched == min(watched + hours, window.slots.size))
}

// Whether they're its figures if each of those hours has `hourly_good`, and nothing more fails.
pub spec fn is_best_case(usage: Usage, window: Window, hours: Int, hourly_good: Int) -> Bool {
  kept = window.slots.size - hours
  usage.good == window.good_in(kept) + hours * hourly_good
    and usage.spent == window.spent_in(kept)
    and usage.hours_with_data == window.data_in(kept) + hours
    and usage.hours_watched == min(window.usage.hours_watched + hours, window.slots.size)
    and usage.has_latest_hour
}

pub spec fn stays_frozen(track: Track, hours: Int, hourly_good: Int) -> Bool {
  every usage: Usage {
    if is_possible(usage, track.window, hours, hourly_good) {
      Standing.frozen.due(track.policy, usage, false) == :frozen
    }
  }
}

pub spec fn thaws_at_best(track: Track, hours: Int, hourly_good: Int) -> Bool {
  any usage: Usage {
    is_best_case(usage, track.window, hours, hourly_good)
      and Standing.frozen.due(track.policy, usage, false) != :frozen
  }
}

// `track` has been replayed up to `now`. Returns none unless it's frozen.
pub fn forecast(track: Track, now: Hour) -> Thaw? {
  claim (result is not none) == (track.standing == :frozen)
  claim if result is some(thaw) {
    every task in track.tasks { thaw.open_tasks.has(task) == task.holds_freeze(now) }
  }

  claim if result is some(thaw) {
    track.window.slots.items().all(slot => (slot.good else 0) <= thaw.hourly_good)
      and (thaw.hourly_good == 1
        or track.window.slots.items().any(slot => slot.good == thaw.hourly_good))
  }

  // The best case thaws at `earliest`, and no worse future thaws sooner.
  claim if result is some(thaw) {
    any hours in 1..=track.window.slots.size {
      thaw.earliest == now + hours * 1h
        and thaws_at_best(track, hours, thaw.hourly_good)
        and every fewer in 1..hours { stays_frozen(track, fewer, thaw.hourly_good) }
    }
  }

  if track.standing != :frozen { return none }

  open_tasks = track.tasks.filter(task => task.holds_freeze(now))
  var hourly_good: Tally = 1
  for slot in track.window.slots {
    if slot.good is some(good) { hourly_good = max(hourly_good, good) }
  }

  Thaw {
    obstacles: obstacles(track.policy, track.window.usage, not open_tasks.is_empty()),
    open_tasks,
    earliest: now + hours_to_recover(track, hourly_good) * 1h,
    hourly_good,
  }
}

// Recovery isn't steady, since good hours leave the window too, so each hour is tried in turn.
fn hours_to_recover(track: Track, hourly_good: Tally) -> Int {
  claim 1 <= result <= track.window.slots.size and thaws_at_best(track, result, hourly_good)
  claim every fewer in 1..result { stays_frozen(track, fewer, hourly_good) }

  var window = copy track.window
  for hours in 1..=window.slots.size {
    // The window has had only the best hours, and none of them was enough.
    invariant is_ahead(window, track.window, hours - 1, hourly_good)
      and every fewer in 1..hours { stays_frozen(track, fewer, hourly_good) }

    window.advance(hourly_good)
    proof ahead_is_best_case(window, track.window, hours, hourly_good)
    if Standing.frozen.next(track.policy, window.usage, false) != :frozen { return hours }
    proof no_future_beats_the_best(track, window.usage, hours, hourly_good)
  }

  panic("a whole window without a failure or a gap has recovered")
}
