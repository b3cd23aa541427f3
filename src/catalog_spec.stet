// The terms in which the catalog's claims are written. None of this is built into the program.
import unicode
import ./account { Account, Blame }
import ./records { Count, Incident, Period, Records, Release, Service, Task, Waiver }

// Whether an account has all the records and counts that name its service, and no others, apart
// from rows with no requests.
pub spec fn is_complete(account: Account, records: Records, counts: [Count]) -> Bool {
  opaque
  name = account.service.name
  is_permutation(account.incidents, records.incidents.filter(each => each.service == name))
    and is_permutation(account.blames, records.incidents.flat_map(each => blames_on(each, name)))
    and is_permutation(account.exemptions, records.exemptions.filter(each => each.service == name))
    and is_permutation(account.tasks, records.tasks.filter(each => each.service == name))
    and is_permutation(
      with_data(account.counts),
      with_data(counts.filter(each => each.service == name)),
    )
}

pub spec fn with_data(counts: [Count]) -> [Count] { counts.filter(count => count.has_data()) }

pub spec fn blames_on(incident: Incident, name: Str) -> [Blame] {
  Incident { id, service, from, until, findings } = incident
  if service != name { return [] }
  findings.map(each => Blame {
    incident: id,
    period: Period { from, until },
    at_fault: each.at_fault,
    found_at: each.found_at,
  })
}

pub spec fn has_service(records: Records, name: Str) -> Bool {
  records.services.any(service => service.name == name)
}

pub spec fn has_one_spelling_per_team(services: [Service]) -> Bool {
  every a in services {
    every b in services {
      a.team == b.team or unicode.name_key(a.team) != unicode.name_key(b.team)
    }
  }
}

// Whether it's the earliest hour with data, or none if no hour has any.
pub spec fn is_start(start: Moment?, counts: [Count]) -> Bool {
  hour = start else return every count in counts { not count.has_data() }
  counts.any(count => count.has_data() and count.hour == hour)
    and every count in counts { not count.has_data() or hour <= count.hour }
}

// Whether a required task was already open at the start of the earliest hour with data.
pub spec fn predates_counts(task: Task, counts: [Count]) -> Bool {
  any first in counts {
    first.has_data()
      and every other in counts { not other.has_data() or first.hour <= other.hour }
      and holds_since_before(task, first.hour)
  }
}

pub spec fn holds_since_before(task: Task, start: Moment) -> Bool {
  task.required and task.opened_at < start and not (task.done_at is some(done) and done <= start)
}

// Whether a finding blames another service for failures in an hour that began once it was retired.
pub spec fn blames_retired(account: Account, accounts: Map<Text, Account>) -> Bool {
  any blame in account.blames {
    blame.at_fault != account.service.name
      and accounts.get(blame.at_fault) is some(blamed)
      and any count in account.counts {
        count.bad > 0
          and blame.period.from <= count.hour
          and not (blame.period.until is some(end) and end <= count.hour)
          and blamed.service.is_retired(count.hour)
      }
  }
}

pub spec fn are_in_turn(releases: [Release]) -> Bool {
  every j in 0..releases.size {
    every i in 0..j { is_before(releases[i], releases[j]) }
  }
}

pub spec fn is_before(first: Release, second: Release) -> Bool {
  first.shipped_at < second.shipped_at
    or (first.shipped_at == second.shipped_at and first.id < second.id)
}

pub spec fn are_by_expiry(waivers: [Waiver]) -> Bool {
  every j in 0..waivers.size {
    every i in 0..j { expires_first(waivers[i], waivers[j]) }
  }
}

pub spec fn expires_first(first: Waiver, second: Waiver) -> Bool {
  first.expires_at < second.expires_at
    or (first.expires_at == second.expires_at and first.id <= second.id)
}
