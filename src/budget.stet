// A service's allowance for failure, and the thresholds that its spending is measured against.
// Every comparison is exact, so a service with little traffic can have half a request to spend.
import json { Json }

pub type Percent = Decimal(4)

// At 100% there would be no allowance, and so no way out of a freeze. A target of 1 or less is a
// fraction that was meant as a percentage.
pub type Target = Percent where 1 < it < 100, "must be above 1 and below 100"

pub type Threshold = Int where 1 <= it <= 100
pub type Days = Int where 1 <= it <= 65_535
pub type Hours = Int where 1 <= it <= 65_535

// A number of requests in one hour, and a total of many such numbers.
pub type Tally = Int where it >= 0
pub type Requests = i128 where it >= 0

// 100%, in the units of a Percent.
const whole = 1_000_000

pub data Policy is Json {
  target: Target,  // the percentage of requests that should succeed
  window_days: Days = 28,
  caution_above: Threshold = 75,  // a percentage of the allowance
  exit_below: Threshold = 50,     // a percentage of the allowance
  min_coverage: Threshold = 90,   // a percentage of the window's hours
  stale_after: Hours = 3,         // this long without data holds the service's releases
}

// What one service's window holds.
pub data Usage {
  good: Requests = 0,
  spent: Requests = 0,  // the failed requests that are charged to this budget
  hours_with_data: Size = 0,
  hours_watched: Size = 0,  // the window's hours, from the service's first count on
  has_latest_hour: Bool = false,
}

pub fn Policy.window_hours(self) -> Int {
  claim result * 1h == @window_length()

  @window_days * 24
}

// For claims, which don't take the window's size from the code.
pub spec fn Policy.window_length(self) -> Duration { @window_days * 24h }

// The allowance, in millionths of a request. Failures that are charged elsewhere aren't among the
// requests, since they would earn allowance as if they had succeeded.
pub fn Policy.allowance_millionths(self, usage: Usage) -> i128 {
  (usage.good + usage.spent) * (whole - @target.units)
}

// Positive if more than `percent` of the allowance is spent, and negative if less is.
fn Policy.excess(self, usage: Usage, percent: Threshold) -> i128 {
  usage.spent * whole * 100 - @allowance_millionths(usage) * percent
}

pub fn Policy.is_overspent(self, usage: Usage) -> Bool {
  // Overspending is the same as a success rate below the target.
  claim result == (usage.good * 1_000_000 < (usage.good + usage.spent) * @target.units)

  @excess(usage, 100) > 0
}

pub fn Policy.is_running_low(self, usage: Usage) -> Bool {
  claim result
    == (usage.spent * 100_000_000
      > (usage.good + usage.spent) * (1_000_000 - @target.units) * @caution_above)

  @excess(usage, @caution_above) > 0
}

pub fn Policy.has_recovered(self, usage: Usage) -> Bool {
  claim result
    == (usage.spent * 100_000_000
      < (usage.good + usage.spent) * (1_000_000 - @target.units) * @exit_below)

  // Recovery takes real successes, at a rate that beats the target.
  claim if result {
    usage.good > 0 and usage.good * 1_000_000 > (usage.good + usage.spent) * @target.units
  }

  @excess(usage, @exit_below) < 0
}

pub fn Policy.has_enough_data(self, usage: Usage) -> Bool {
  usage.hours_with_data > 0 and usage.hours_with_data * 100 >= usage.hours_watched * @min_coverage
}
