// What a frozen service has to do to leave, and how soon it could.
import ./budget { Tally }
import ./records { Hour, Task }
import ./replay { Track }
import ./standing { Obstacle, Standing, obstacles }

pub data Thaw {
  obstacles: List<Obstacle>,
  open_tasks: List<Task>,

  // The best case: the tasks get done, nothing more fails, and every hour brings `hourly_good` good
  // requests. That's the most of any hour in the window, or 1 if there were none.
  earliest: Hour,
  hourly_good: Tally,
}

// `track` has been replayed up to `now`. Returns none unless it's frozen.
pub fn forecast(track: Track, now: Hour) -> Thaw? {
  claim (result is not none) == (track.standing == :frozen)
  claim if result is some(thaw) {
    every task in track.tasks { thaw.open_tasks.has(task) == task.holds_freeze(now) }
  }

  if track.standing != :frozen { return none }

  open_tasks = track.tasks.filter(task => task.holds_freeze(now))
  var hourly_good: Tally = 1
  for slot in track.window.slots {
    if slot.good is some(good) { hourly_good = max(hourly_good, good) }
  }

  Thaw {
    obstacles: obstacles(track.policy, track.window.usage, not open_tasks.is_empty()),
    open_tasks,
    earliest: now + hours_to_recover(track, hourly_good) * 1h,
    hourly_good,
  }
}

// Recovery isn't steady, since good hours leave the window too, so each hour is tried in turn.
fn hours_to_recover(track: Track, hourly_good: Tally) -> Int {
  var window = copy track.window
  for hours in 1..=window.slots.size {
    window.advance(hourly_good)
    if Standing.frozen.next(track.policy, window.usage, false) != :frozen { return hours }
  }

  panic("a whole window without a failure or a gap has recovered")
}
