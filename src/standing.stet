// How a service steps through caution and freeze.
import ./budget { Policy, Usage }

pub table Standing | severity: Int {
  normal           | 0
  caution          | 1
  frozen           | 2
}

// Something that keeps a freeze from lifting.
pub type Obstacle = spending | coverage | latest_hour | tasks

pub fn obstacles(policy: Policy, usage: Usage, has_open_tasks: Bool) -> List<Obstacle> {
  Obstacle.all.filter(obstacle => applies(obstacle, policy, usage, has_open_tasks))
}

fn applies(obstacle: Obstacle, policy: Policy, usage: Usage, has_open_tasks: Bool) -> Bool {
  match obstacle {
    :spending => not policy.has_recovered(usage)
    :coverage => not policy.has_enough_data(usage)
    :latest_hour => not usage.has_latest_hour
    :tasks => has_open_tasks
  }
}

// The rules of README.md in exact arithmetic, with none of the code's helpers.
pub spec fn Standing.due(self, policy: Policy, usage: Usage, has_open_tasks: Bool) -> Standing {
  // Both are in millionths of a request.
  spent = usage.spent * 1_000_000
  allowance = (usage.good + usage.spent) * (1_000_000 - policy.target.units)
  is_covered = usage.hours_with_data > 0
    and usage.hours_with_data * 100 >= usage.hours_watched * policy.min_coverage
  may_thaw = spent * 100 < allowance * policy.exit_below
    and is_covered
    and usage.has_latest_hour
    and not has_open_tasks

  if spent > allowance or (self == :frozen and not may_thaw) { return :frozen }
  if spent * 100 > allowance * policy.caution_above or not is_covered { return :caution }
  if usage.has_latest_hour { :normal } else { self }
}

// The standing at the end of an hour, given the one before it.
pub fn Standing.next(self, policy: Policy, usage: Usage, has_open_tasks: Bool) -> Standing {
  claim result == @due(policy, usage, has_open_tasks)
  claim if self != :frozen { (result == :frozen) == policy.is_overspent(usage) }
  claim if self == :frozen {
    (result != :frozen)
      == (policy.has_recovered(usage)
        and not has_open_tasks
        and usage.has_latest_hour
        and usage.hours_with_data > 0
        and usage.hours_with_data * 100 >= usage.hours_watched * policy.min_coverage)
  }

  claim if result != :frozen and usage.has_latest_hour {
    (result == :normal) == (policy.has_enough_data(usage) and not policy.is_running_low(usage))
  }

  // Nobody ships while missing the target, and silence is never rewarded.
  claim if usage.good * 1_000_000 < (usage.good + usage.spent) * policy.target.units {
    result == :frozen
  }

  claim if not usage.has_latest_hour { result.severity >= @severity }
  claim if usage.hours_with_data == 0 { result != :normal }

  if policy.is_overspent(usage) { return :frozen }
  if self == :frozen and Obstacle.all.any(each => applies(each, policy, usage, has_open_tasks)) {
    return :frozen
  }

  if policy.is_running_low(usage) or not policy.has_enough_data(usage) { return :caution }
  if usage.has_latest_hour { :normal } else { self }
}
