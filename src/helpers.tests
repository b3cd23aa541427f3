// Short ways to write records in tests, with times as hours from the start of 2027.
import ./budget { Days, Policy, Tally }
import ./records { Count, Exemption, Finding, Hour, Incident, Release, Service, Task, Waiver }

pub fn hour(number: Int) -> Hour { Moment.from_seconds(1_798_761_600 + number * 3600) }

// It may fail one request in ten.
pub fn service(name: Str, team: Str = "shop", window_days: Days = 1) -> Service {
  Service { name, team, policy: Policy { target: 90, window_days } }
}

pub fn retired(name: Str, at: Int, team: Str = "shop") -> Service {
  Service { ..service(name, team), retired_at: hour(at) }
}

pub fn count(name: Str, at: Int, good: Tally, bad: Tally) -> Count {
  Count { service: name, hour: hour(at), good, bad }
}

// Each finding is the service at fault, and the hour when that was found.
pub fn incident(id: Str, name: Str, from: Int, until: Int, findings: [(Str, Int)]) -> Incident {
  Incident {
    id,
    service: name,
    from: hour(from),
    until: hour(until),
    findings: findings.map(((at_fault, at)) => Finding { at_fault, found_at: hour(at) }),
  }
}

pub fn exemption(id: Str, name: Str, from: Int, until: Int, granted: Int) -> Exemption {
  Exemption {
    id,
    service: name,
    from: hour(from),
    until: hour(until),
    granted_at: hour(granted),
    reason: "maintenance",
  }
}

pub fn task(id: Str, name: Str, opened: Int, done: Int? = none) -> Task {
  Task {
    id,
    service: name,
    title: "Write the postmortem",
    opened_at: hour(opened),
    done_at: done.map(at => hour(at)),
  }
}

pub fn release(id: Str, name: Str, at: Int) -> Release {
  Release { id, service: name, shipped_at: hour(at) }
}

pub fn waiver(id: Str, team: Str, granted: Int, expires: Int) -> Waiver {
  Waiver { id, team, granted_at: hour(granted), expires_at: hour(expires), reason: "Agreed launch" }
}

// `good` requests in each hour, and no failures but those that are given by hour.
pub fn traffic(
  name: Str,
  from: Int,
  until: Int,
  failures: [(Int, Int)] = [],
  good: Tally = 100,
) -> List<Count> {
  List.filled_by(until - from, offset => {
    bad = failures.sum(((at, number)) => if at == from + offset { number } else { 0 })
    count(name, from + offset, good, bad)
  })
}
