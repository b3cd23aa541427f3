// Every way in which records and counts can fail to fit together. The first two functions list
// them in order, and the user is told of the first that's found.
import unicode
import ./account { Account, Filing }
import ./catalog_spec { blames_retired, has_one_spelling_per_team, has_service, holds_since_before }
import ./problem { Kind, Problem }
import ./records { Exemption, Incident, Name, Records, Release, Service, Task, Waiver }

pub fn check_before_filing(records: Records) {
  claim if succeeds {
    records.services.all_distinct(each => each.name) and records.tasks.all_distinct(each => each.id)
  }

  claim if succeeds { has_one_spelling_per_team(records.services) }
  claim if succeeds {
    every each in records.incidents { has_service(records, each.service) }
      and every each in records.exemptions { has_service(records, each.service) }
      and every each in records.tasks { has_service(records, each.service) }
  }

  Records { services, incidents, exemptions, tasks, .. } = records
  names = Set.of(services.map(service => service.name))
  incident_ids = Set.of(incidents.map(incident => incident.id))

  check_unique(:service, services.map(service => service.name[..]))
  check_unique(:incident, incidents.map(incident => incident.id[..]))
  check_unique(:exemption, exemptions.map(exemption => exemption.id[..]))
  check_unique(:task, tasks.map(task => task.id[..]))
  check_team_spellings(services)
  for incident in incidents { check_incident(incident, names) }
  for exemption in exemptions { check_exemption(exemption, names) }
  for task in tasks { check_task(task, names, incident_ids) }
}

// The accounts still have their rows of zeros.
pub fn check_after_filing(records: Records, filing: Filing) {
  proved require every _, account in filing.accounts { account.is_sorted() }
  claim if succeeds { filing.unknown_service is none }
  claim if succeeds {
    every _, account in filing.accounts {
      account.is_in_order() and not blames_retired(account, filing.accounts)
    }
  }

  claim if succeeds and filing.start is some(hour) {
    every task in records.tasks { not holds_since_before(task, hour) }
  }

  claim if succeeds {
    every release in records.releases {
      filing.accounts.get(release.service) is some(account)
        and not account.service.is_retired(release.shipped_at)
    }
  }

  claim if succeeds {
    records.releases.all_distinct(each => each.id) and records.waivers.all_distinct(each => each.id)
  }

  Filing { accounts, start, unknown_service } = filing
  if unknown_service is some(name) { fail Problem.unknown(:service, name) }
  for _, account in accounts {
    check_hours_counted_once(account)
    check_findings_agree(account)
  }

  if start is some(hour) { check_no_task_before_counts(records.tasks, hour) }
  for _, account in accounts { check_no_blame_after_retirement(account, accounts) }
  check_releases(records.releases, accounts, Set.of(records.tasks.map(task => task.id)))
  check_waivers(records.waivers, records.services)
}

fn check_unique(kind: Kind, ids: [Str]) {
  claim succeeds == ids.all_distinct(id => id)

  var seen = Set<Text>()
  for at, id in ids {
    invariant every each in seen { ids[..at].has(each) }

    if seen.has(id) { fail Problem.duplicate(kind, id) }
    seen.add(id)
  }
}

// There's no list of teams to look a name up in, so a slip would otherwise make a new team.
fn check_team_spellings(services: [Service]) {
  claim succeeds == has_one_spelling_per_team(services)

  var firsts = Map<Text, Service>()
  for at, service in services {
    invariant every key, first in firsts {
      services.has(first) and unicode.name_key(first.team) == key
    }

    invariant every each in services[..at] {
      firsts.get(unicode.name_key(each.team))?.team == each.team
    }

    first = firsts.get_or_insert(unicode.name_key(service.team), service)
    if first.team != service.team { fail Problem.two_team_spellings(first.name, service.name) }
  }
}

fn check_incident(incident: Incident, services: Set<Name>) {
  claim if succeeds { services.has(incident.service) }

  Incident { id, service, from, until, findings } = incident
  if until is some(end) and end <= from { fail Problem.out_of_order(:incident, id) }
  for finding in findings {
    check_known(:service, finding.at_fault, services)
    if finding.found_at < from { fail Problem.out_of_order(:incident, id) }
  }

  check_known(:service, service, services)
}

fn check_exemption(exemption: Exemption, services: Set<Name>) {
  if exemption.until <= exemption.from { fail Problem.out_of_order(:exemption, exemption.id) }
  check_known(:service, exemption.service, services)
}

fn check_task(task: Task, services: Set<Name>, incidents: Set<Name>) {
  // Such a task would never be open, so a mistyped date would let a freeze lift.
  if task.done_at is some(done) and done < task.opened_at {
    fail Problem.out_of_order(:task, task.id)
  }

  if task.incident is some(id) { check_known(:incident, id, incidents) }
  check_known(:service, task.service, services)
}

fn check_known(kind: Kind, name: Str, recorded: Set<Name>) {
  if not recorded.has(name) { fail Problem.unknown(kind, name) }
}

// A second count for an hour might be a repeat or a correction, and adding it could charge the same
// requests twice.
fn check_hours_counted_once(account: Account) {
  claim succeeds
    == every at in 1..account.counts.size { account.counts[at - 1].hour != account.counts[at].hour }

  for at in 1..account.counts.size {
    count = account.counts[at]
    if count.hour == account.counts[at - 1].hour {
      fail Problem.duplicate_count(count.service, count.hour)
    }
  }
}

// The latest finding decides who pays, so two that are made at the same time have to agree.
fn check_findings_agree(account: Account) {
  for same_time in account.blames.chunks_by(blame => blame.found_at) {
    for at, first in same_time {
      for second in same_time[at + 1..] {
        if first.period.overlaps(second.period) and first.at_fault != second.at_fault {
          fail Problem.conflicting_findings(first.incident, second.incident)
        }
      }
    }
  }
}

// A task that's open when the counts begin may be holding a freeze that they don't show.
fn check_no_task_before_counts(tasks: [Task], start: Moment) {
  claim fails == tasks.any(task => holds_since_before(task, start))

  early = tasks.filter(task => task.opened_at < start and task.holds_freeze(start))
  if early.min_by(task => (task.opened_at, task.id[..])) is some(oldest) {
    fail Problem.task_before_counts(oldest.id, start)
  }
}

// A service can't cause failures once it's retired, and blaming it could lift a freeze at no cost.
fn check_no_blame_after_retirement(account: Account, accounts: Map<Text, Account>) {
  proved require account.is_in_order()
  claim fails == blames_retired(account, accounts)

  failed_hours = account.counts.filter_map(count => if count.bad > 0 { count.hour } else { none })
  for blame in account.blames {
    if blame.at_fault == account.service.name { continue }
    retired_at = accounts[blame.at_fault].service.retired_at else continue
    start = max(blame.period.from, retired_at)
    first = failed_hours.get(failed_hours.partition_point(hour => hour < start)) else continue
    if blame.period.covers(first) {
      fail Problem.blamed_when_retired(blame.incident, blame.at_fault)
    }
  }
}

fn check_releases(releases: [Release], accounts: Map<Text, Account>, tasks: Set<Name>) {
  // It's refused just for a repeated id, a name that isn't recorded, or a service that was retired.
  claim succeeds
    == (releases.all_distinct(each => each.id) and every each in releases {
      accounts.get(each.service) is some(account)
        and not account.service.is_retired(each.shipped_at)
        and not (each.task is some(id) and not tasks.has(id))
    })

  check_unique(:release, releases.map(release => release.id[..]))
  for release in releases {
    account = accounts.get(release.service) else fail Problem.unknown(:service, release.service)
    if account.service.is_retired(release.shipped_at) {
      fail Problem.release_when_retired(release.id, release.service)
    }

    if release.task is some(id) { check_known(:task, id, tasks) }
  }
}

fn check_waivers(waivers: [Waiver], services: [Service]) {
  claim succeeds
    == (waivers.all_distinct(each => each.id) and every each in waivers {
      services.any(service => service.team == each.team) and each.granted_at < each.expires_at
    })

  check_unique(:waiver, waivers.map(waiver => waiver.id[..]))
  teams = Set.of(services.map(service => service.team))
  for waiver in waivers {
    check_known(:team, waiver.team, teams)
    if waiver.expires_at <= waiver.granted_at { fail Problem.out_of_order(:waiver, waiver.id) }
  }
}
