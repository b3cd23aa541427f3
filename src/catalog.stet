// The records and counts, checked against each other and filed by service.
import ./records {
  Count, Exemption, Finding, Hour, Incident, Name, Records, Service, Task, format_time,
}

// A finding, together with the incident that it's about.
pub data Blame { incident: Name, from: Hour, until: Hour?, at_fault: Name, found_at: Moment }

// All that's recorded about one service. Each list is in order of time, and then of id, so the
// order of the input can't affect a result.
pub data Account {
  service: Service,
  counts: List<Count> = [],
  blames: List<Blame> = [],
  exemptions: List<Exemption> = [],
  tasks: List<Task> = [],
}

// Every service that a record names has an account here.
pub type Catalog { pub readonly accounts: Map<Text, Account> }

pub type Kind = service | incident | exemption | task

pub type Problem =
  | duplicate(Kind, Text)
  | unknown(Kind, Text)
  | duplicate_count(Text, Moment)
  | out_of_order(Kind, Text)
  | conflicting_findings(Text, Text)

pub fn Problem.message(self) -> Text {
  match self {
    :duplicate(kind, id) => "{kind.name} {id} is recorded twice"
    :unknown(kind, id) => "{kind.name} {id} is named, but isn't in the records"
    :duplicate_count(name, hour) => "{name} has two counts for {format_time(hour)}"
    :out_of_order(kind, id) => "the times of {kind.name} {id} are out of order"
    :conflicting_findings(first, second) =>
      "findings of {first} and {second} blame different services for one hour, at the same time"
  }
}

pub fn Catalog.new(records: Records, take counts: List<Count>) -> Catalog {
  check_unique(:service, records.services.map(service => service.name[..]))
  check_unique(:incident, records.incidents.map(incident => incident.id[..]))
  check_unique(:exemption, records.exemptions.map(exemption => exemption.id[..]))
  check_unique(:task, records.tasks.map(task => task.id[..]))

  services = records.services.sorted_by(service => service.name[..])
  var catalog = Catalog {
    accounts: Map.of(services, service => (service.name, Account { service })),
  }

  for incident in records.incidents { catalog.add_incident(incident) }
  for exemption in records.exemptions { catalog.add_exemption(exemption) }

  incident_ids = Set.of(records.incidents.map(incident => incident.id))
  for task in records.tasks { catalog.add_task(task, incident_ids) }

  for count in take counts {
    edit account = catalog.accounts.get(count.service) else fail unknown_service(count.service)
    account.counts.push(count)
  }

  for _, edit account in catalog.accounts {
    account.sort()
    account.check_counts()
    account.check_blames()
  }

  catalog
}

// `name` has to be one of this catalog's services.
pub fn Catalog.account(self, name: Str) -> read Account {
  @accounts.get(name) else panic("every service that a record names has an account")
}

fn unknown_service(name: Str) -> Problem { :unknown(:service, name) }

fn check_unique(kind: Kind, ids: [Str]) {
  var seen = Set<Text>()
  for id in ids {
    if seen.has(id) { fail Problem.duplicate(kind, id) }
    seen.add(id)
  }
}

fn Catalog.add_incident(edit self, incident: Incident) {
  Incident { id, service, from, until, findings } = incident
  if until is some(end) and end <= from { fail Problem.out_of_order(:incident, id) }
  for finding in findings {
    if not @accounts.has(finding.at_fault) { fail unknown_service(finding.at_fault) }
    if finding.found_at < from { fail Problem.out_of_order(:incident, id) }
  }

  edit account = @accounts.get(service) else fail unknown_service(service)
  for Finding { at_fault, found_at } in findings {
    account.blames.push(Blame { incident: id, from, until, at_fault, found_at })
  }
}

fn Catalog.add_exemption(edit self, exemption: Exemption) {
  if exemption.until <= exemption.from { fail Problem.out_of_order(:exemption, exemption.id) }

  edit account = @accounts.get(exemption.service) else fail unknown_service(exemption.service)
  account.exemptions.push(exemption)
}

fn Catalog.add_task(edit self, task: Task, incident_ids: Set<Name>) {
  // Such a task would never be open, so a mistyped date would let a freeze lift.
  if task.done_at is some(done) and done < task.opened_at {
    fail Problem.out_of_order(:task, task.id)
  }

  if task.incident is some(id) and not incident_ids.has(id) { fail Problem.unknown(:incident, id) }

  edit account = @accounts.get(task.service) else fail unknown_service(task.service)
  account.tasks.push(task)
}

fn Account.sort(edit self) {
  @counts.sort_by(count => count.hour)
  @blames.sort_by(blame => (blame.found_at, blame.incident[..]))
  @exemptions.sort_by(exemption => (exemption.granted_at, exemption.id[..]))
  @tasks.sort_by(task => (task.opened_at, task.id[..]))
}

// A second count for an hour might be a repeat or a correction, and adding it could charge the same
// requests twice.
fn Account.check_counts(self) {
  for same_hour in @counts.chunks_by(count => count.hour) {
    if same_hour is [first, _, ..] { fail Problem.duplicate_count(first.service, first.hour) }
  }
}

// The latest finding decides who pays, so two that are made at the same time have to agree.
fn Account.check_blames(self) {
  for same_time in @blames.chunks_by(blame => blame.found_at) {
    for at, first in same_time {
      for second in same_time[at + 1..] {
        overlaps = first.covers(second.from) or second.covers(first.from)
        if overlaps and first.at_fault != second.at_fault {
          fail Problem.conflicting_findings(first.incident, second.incident)
        }
      }
    }
  }
}

pub fn Blame.covers(self, hour: Moment) -> Bool {
  @from <= hour and hour < (@until else return true)
}
