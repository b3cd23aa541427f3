// The records and counts, checked against each other and filed by service.
part proofs/catalog

import unicode
import ./account { Account, Blame }
import ./catalog_spec {
  are_by_expiry, are_in_turn, blames_on, blames_retired, has_one_spelling_per_team, has_service,
  is_complete, predates_counts, with_data,
}
import ./problem { Kind, Problem }
import ./records {
  Count, Exemption, Finding, Incident, Name, Records, Release, Service, Task, Waiver,
}

// Every service that a record names has an account here.
pub type Catalog {
  pub readonly accounts: Map<Text, Account>,
  pub readonly tasks: Map<Name, Task>,   // by id
  pub readonly releases: List<Release>,  // in order of time, and then of id
  pub readonly waivers: List<Waiver>,    // in order of expiry, and then of id
}
  claim every name, account in @accounts { account.service.name == name and account.is_in_order() }

  // The replay takes each count for an hour with data.
  claim every _, account in @accounts { account.all_counts_have_data() }

  claim every name, account in @accounts {
    every count in account.counts { count.service == name }
  }

  claim every _, account in @accounts { not blames_retired(account, @accounts) }
  claim every id, task in @tasks { task.id == id }
  claim are_in_turn(@releases) and are_by_expiry(@waivers)
  claim @waivers.all_distinct(waiver => waiver.id)

// The accounts, before they've been sorted and checked.
type Draft { accounts: Map<Text, Account> }

pub fn Catalog.new(records: Records, take counts: List<Count>) -> Catalog {
  // Nothing is lost, repeated or given to another service.
  claim if succeeds {
    every service in records.services { result.accounts.get(service.name)?.service == service }
  }

  claim if succeeds {
    every _, account in result.accounts {
      records.services.has(account.service) and is_complete(account, records, old counts)
    }
  }

  claim if succeeds {
    every count in old counts { result.accounts.has(count.service) }
  }

  claim if succeeds {
    is_permutation(result.releases, records.releases)
      and is_permutation(result.waivers, records.waivers)
      and every task in records.tasks { result.tasks.get(task.id) == task }
      and every _, task in result.tasks { records.tasks.has(task) }
  }

  // A record whose service is misspelled is never just skipped.
  claim if succeeds {
    every each in records.incidents { has_service(records, each.service) }
      and every each in records.exemptions { has_service(records, each.service) }
      and every each in records.tasks { has_service(records, each.service) }
  }

  // No team goes by two spellings, one of which could look free to ship while the other is frozen.
  claim if succeeds { has_one_spelling_per_team(records.services) }

  // Nothing has shipped for a service that was already retired.
  claim if succeeds {
    every release in records.releases {
      result.accounts.get(release.service) is some(account)
        and not account.service.is_retired(release.shipped_at)
    }
  }

  // No task may be holding a freeze that began before the counts do.
  claim if succeeds {
    every task in records.tasks { not predates_counts(task, old counts) }
  }

  Records { services, incidents, exemptions, tasks, releases, waivers } = records
  check_unique(:service, services.map(service => service.name[..]))
  check_unique(:incident, incidents.map(incident => incident.id[..]))
  check_unique(:exemption, exemptions.map(exemption => exemption.id[..]))
  check_unique(:task, tasks.map(task => task.id[..]))
  check_teams(services)

  var draft = Draft(services)
  for at, incident in incidents {
    invariant is_filed(draft.accounts, services, incidents[..at], [], [], [])
    invariant every each in incidents[..at] { has_service(records, each.service) }

    draft.add_incident(incident)
  }

  for at, exemption in exemptions {
    invariant is_filed(draft.accounts, services, incidents, exemptions[..at], [], [])
    invariant every each in exemptions[..at] { has_service(records, each.service) }

    draft.add_exemption(exemption)
  }

  incident_ids = Set.of(incidents.map(incident => incident.id))
  for at, task in tasks {
    invariant is_filed(draft.accounts, services, incidents, exemptions, tasks[..at], [])
    invariant every each in tasks[..at] { has_service(records, each.service) }

    draft.add_task(task, incident_ids)
  }

  start = counts.filter_map(count => if count.has_data() { count.hour } else { none }).min()
  for at, count in take counts {
    invariant is_filed(draft.accounts, services, incidents, exemptions, tasks, (old counts)[..at])
    invariant every each in (old counts)[..at] { draft.accounts.has(each.service) }

    edit account = draft.accounts.get(count.service) else fail unknown_service(count.service)
    account.counts.push(count)
  }

  // Without this step, the proof takes a long search.
  proof filed_is_complete(draft.accounts, records, old counts)
  for _, edit account in draft.accounts { put_in_order(edit account) }

  // This step saves the proof a long search too.
  prove every _, account in draft.accounts { account.all_counts_have_data() }

  if start is some(hour) { check_start(hour, tasks) }
  for _, account in draft.accounts { check_blamed_services(account, draft.accounts) }

  tasks_by_id = Map.of(tasks, task => (task.id, task))
  Catalog {
    accounts: draft.accounts,
    releases: file_releases(releases, draft.accounts, tasks_by_id),
    waivers: file_waivers(waivers, services),
    tasks: tasks_by_id,
  }
}

fn Draft.new(services: [Service]) -> Draft {
  claim if services.all_distinct(service => service.name) {
    is_filed(result.accounts, services, [], [], [], [])
  }

  by_name = services.sorted_by(service => service.name[..])
  Draft { accounts: Map.of(by_name, service => (service.name, Account { service })) }
}

// `name` has to be one of this catalog's services.
pub fn Catalog.account(self, name: Str) -> read Account {
  @accounts.get(name) else panic("every service that a record names has an account")
}

fn unknown_service(name: Str) -> Problem { :unknown(:service, name) }

fn check_unique(kind: Kind, ids: [Str]) {
  claim succeeds == ids.all_distinct(id => id)

  var seen = Set<Text>()
  for at, id in ids {
    invariant every each in seen { ids[..at].has(each) }

    if seen.has(id) { fail Problem.duplicate(kind, id) }
    seen.add(id)
  }
}

// There's no list of teams to look a name up in, so a slip would otherwise make a new team.
fn check_teams(services: [Service]) {
  claim succeeds == has_one_spelling_per_team(services)

  var firsts = Map<Text, Service>()
  for at, service in services {
    invariant every key, first in firsts {
      services.has(first) and unicode.name_key(first.team) == key
    }

    invariant every each in services[..at] {
      firsts.get(unicode.name_key(each.team))?.team == each.team
    }

    first = firsts.get_or_insert(unicode.name_key(service.team), service)
    if first.team != service.team { fail Problem.two_team_spellings(first.name, service.name) }
  }
}

// A task that's open when the counts begin may be holding a freeze that they don't show.
fn check_start(start: Moment, tasks: [Task]) {
  claim fails == tasks.any(task => {
    task.required and task.opened_at < start and not (task.done_at is some(done) and done <= start)
  })

  early = tasks.filter(task => task.opened_at < start and task.holds_freeze(start))
  if early.min_by(task => (task.opened_at, task.id[..])) is some(oldest) {
    fail Problem.task_before_counts(oldest.id, start)
  }
}

fn file_releases(
  releases: [Release],
  accounts: Map<Text, Account>,
  tasks: Map<Name, Task>,
) -> List<Release> {
  claim if succeeds { is_permutation(result, releases) and are_in_turn(result) }

  // It's refused just for a repeated id, a name that isn't recorded, or a service that was retired.
  claim succeeds
    == (releases.all_distinct(each => each.id) and every each in releases {
      accounts.get(each.service) is some(account)
        and not account.service.is_retired(each.shipped_at)
        and not (each.task is some(id) and not tasks.has(id))
    })

  check_unique(:release, releases.map(release => release.id[..]))
  for release in releases {
    account = accounts.get(release.service) else fail unknown_service(release.service)
    if account.service.is_retired(release.shipped_at) {
      fail Problem.release_when_retired(release.id, release.service)
    }

    if release.task is some(id) and not tasks.has(id) { fail Problem.unknown(:task, id) }
  }

  releases.sorted_by(release => (release.shipped_at, release.id[..]))
}

fn file_waivers(waivers: [Waiver], services: [Service]) -> List<Waiver> {
  claim if succeeds { is_permutation(result, waivers) and are_by_expiry(result) }
  claim if succeeds { result.all_distinct(each => each.id) }
  claim succeeds
    == (waivers.all_distinct(each => each.id) and every each in waivers {
      services.any(service => service.team == each.team) and each.granted_at < each.expires_at
    })

  check_unique(:waiver, waivers.map(waiver => waiver.id[..]))
  teams = Set.of(services.map(service => service.team))
  for waiver in waivers {
    if not teams.has(waiver.team) { fail Problem.unknown(:team, waiver.team) }
    if waiver.expires_at <= waiver.granted_at { fail Problem.out_of_order(:waiver, waiver.id) }
  }

  waivers.sorted_by(waiver => (waiver.expires_at, waiver.id[..]))
}

fn Draft.add_incident(edit self, incident: Incident) {
  claim if succeeds { (old @accounts).has(incident.service) }
  claim if succeeds {
    every name: Text {
      match ((old @accounts).get(name), @accounts.get(name)) {
        (some(before), some(after)) => {
          after == Account { ..before, incidents: after.incidents, blames: after.blames }
            and after.incidents == before.incidents + [incident].filter(one => one.service == name)
            and after.blames == before.blames + blames_on(incident, name)
        }
        (none, none) => true
        else => false
      }
    }
  }

  Incident { id, service, from, until, findings } = incident
  if until is some(end) and end <= from { fail Problem.out_of_order(:incident, id) }
  for finding in findings {
    if not @accounts.has(finding.at_fault) { fail unknown_service(finding.at_fault) }
    if finding.found_at < from { fail Problem.out_of_order(:incident, id) }
  }

  edit account = @accounts.get(service) else fail unknown_service(service)
  account.incidents.push(incident)
  spec earlier = account.blames
  for at, Finding { at_fault, found_at } in findings {
    invariant account.blames == earlier + blames_on(incident, service)[..at]

    account.blames.push(Blame { incident: id, period: incident.period(), at_fault, found_at })
  }
}

fn Draft.add_exemption(edit self, exemption: Exemption) {
  if exemption.until <= exemption.from { fail Problem.out_of_order(:exemption, exemption.id) }

  edit account = @accounts.get(exemption.service) else fail unknown_service(exemption.service)
  account.exemptions.push(exemption)
}

fn Draft.add_task(edit self, task: Task, incident_ids: Set<Name>) {
  // Such a task would never be open, so a mistyped date would let a freeze lift.
  if task.done_at is some(done) and done < task.opened_at {
    fail Problem.out_of_order(:task, task.id)
  }

  if task.incident is some(id) and not incident_ids.has(id) { fail Problem.unknown(:incident, id) }

  edit account = @accounts.get(task.service) else fail unknown_service(task.service)
  account.tasks.push(task)
}

fn put_in_order(edit account: Account) {
  claim if succeeds { account.is_in_order() }
  claim account.service == old account.service
  claim if succeeds { account.all_counts_have_data() }
  claim every count in account.counts { (old account.counts).has(count) }
  claim is_permutation(with_data(account.counts), with_data(old account.counts))
  claim is_permutation(account.incidents, old account.incidents)
    and is_permutation(account.blames, old account.blames)
  claim is_permutation(account.exemptions, old account.exemptions)
    and is_permutation(account.tasks, old account.tasks)

  // This follows from the claims above, but saves Catalog.new a long search.
  claim every records: Records {
    every counts: List<Count> {
      if is_complete(old account, records, counts) { is_complete(account, records, counts) }
    }
  }

  account.counts.sort_by(count => count.hour)
  account.incidents.sort_by(incident => incident.id[..])
  account.blames.sort_by(blame => (blame.found_at, blame.incident[..]))
  account.exemptions.sort_by(exemption => (exemption.granted_at, exemption.id[..]))
  account.tasks.sort_by(task => (task.opened_at, task.id[..]))
  check_counts(account)
  check_blames(account)

  // This comes last, since a row with no requests can still repeat an hour.
  account.counts.retain(count => count.has_data())
}

// A second count for an hour might be a repeat or a correction, and adding it could charge the same
// requests twice.
fn check_counts(account: Account) {
  claim succeeds
    == every at in 1..account.counts.size { account.counts[at - 1].hour != account.counts[at].hour }

  for at in 1..account.counts.size {
    count = account.counts[at]
    if count.hour == account.counts[at - 1].hour {
      fail Problem.duplicate_count(count.service, count.hour)
    }
  }
}

// The latest finding decides who pays, so two that are made at the same time have to agree.
fn check_blames(account: Account) {
  for same_time in account.blames.chunks_by(blame => blame.found_at) {
    for at, first in same_time {
      for second in same_time[at + 1..] {
        if first.period.overlaps(second.period) and first.at_fault != second.at_fault {
          fail Problem.conflicting_findings(first.incident, second.incident)
        }
      }
    }
  }
}

// A service can't cause failures once it's retired, and blaming it could lift a freeze at no cost.
fn check_blamed_services(account: Account, accounts: Map<Text, Account>) {
  proved require account.is_in_order()
  claim fails == blames_retired(account, accounts)

  failed_hours = account.counts.filter_map(count => if count.bad > 0 { count.hour } else { none })
  for blame in account.blames {
    if blame.at_fault == account.service.name { continue }
    retired_at = accounts[blame.at_fault].service.retired_at else continue
    start = max(blame.period.from, retired_at)
    first = failed_hours.get(failed_hours.partition_point(hour => hour < start)) else continue
    if blame.period.covers(first) {
      fail Problem.blamed_when_retired(blame.incident, blame.at_fault)
    }
  }
}
