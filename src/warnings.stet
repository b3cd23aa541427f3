// What a team should know of its incidents, though it changes no standing and no charge.
part proofs/warnings

import ./account { Account }
import ./records { Count, Hour, Incident, Name }

// An incident that has hours without data, or is still open, or both.
pub data Warning {
  incident: Name,
  hours_without_data: Size,  // of its hours that are in its own service's window
  open_since: Hour?,         // none if it has ended
}

// Whether the hour that started `age` hours before `at` is in the incident, and has no count.
pub spec fn is_gap(incident: Incident, counts: [Count], at: Hour, age: Int) -> Bool {
  age <= (at - incident.from) / 1h
    and not (incident.until is some(end) and age <= (at - end) / 1h)
    and not is_counted(counts, at, age)
}

pub spec fn is_counted(counts: [Count], at: Hour, age: Int) -> Bool {
  counts.any(count => (at - count.hour) / 1h == age)
}

pub spec fn gaps(incident: Incident, account: Account, at: Hour) -> Int {
  range_list(1, account.service.policy.window_length() / 1h + 1)
    .count(age => is_gap(incident, account.counts, at, age))
}

pub spec fn is_open(incident: Incident, at: Hour) -> Bool {
  incident.from <= at and not (incident.until is some(end) and end <= at)
}

pub spec fn Warning.is_about(self, incident: Incident, account: Account, at: Hour) -> Bool {
  @incident == incident.id
    and @hours_without_data == gaps(incident, account, at)
    and if is_open(incident, at) { @open_since == incident.from } else { @open_since is none }
}

// Whether there's a true warning for each incident that needs one, and no other.
pub spec fn are_due(warnings: [Warning], account: Account, at: Hour) -> Bool {
  opaque
  every incident in account.incidents {
    if gaps(incident, account, at) > 0 or is_open(incident, at) {
      warnings.any(each => each.is_about(incident, account, at))
    }
  }
    and every each in warnings {
      (each.hours_without_data > 0 or each.open_since is not none)
        and account.incidents.any(incident => each.is_about(incident, account, at))
    }
}

// In order of incident id.
pub fn for_account(account: Account, at: Hour) -> List<Warning> {
  proved require account.is_in_order()
  claim are_due(result, account, at)

  account.incidents
    .map(incident => Warning {
      incident: incident.id,
      hours_without_data: hours_without_data(incident, account, at),
      open_since: if incident.period().covers(at) { incident.from } else { none },
    })
    .filter(warning => warning.hours_without_data > 0 or warning.open_since is not none)
}

// It searches the counts, since a walk through a long window for each incident would be slow.
fn hours_without_data(incident: Incident, account: Account, at: Hour) -> Size {
  proved require account.is_in_order()
  claim result == gaps(incident, account, at)

  // The incident's part of the window starts and ends this many hours before `at`.
  start = min((at - incident.from) / 1h, account.service.policy.window_hours())
  end = if incident.until is some(until) { max((at - until) / 1h, 0) } else { 0 }
  if start <= end { return 0 }

  counted = older_than(end, account, at) - older_than(start, account, at)
  proof gaps_between(incident, account, at, start, end, account.service.policy.window_hours())
  start - end - counted
}

// How many of the counts are for hours that started more than `age` hours before `at`.
fn older_than(age: Int, account: Account, at: Hour) -> Int {
  proved require account.is_in_order()
  claim result == counts_older_than(age, account, at)

  account.counts.partition_point(count => (at - count.hour) / 1h > age)
}
