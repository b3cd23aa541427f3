import ./catalog { Catalog, web_and_db, with_releases, with_tasks, with_waivers }
import ./helpers { count, exemption, hour, incident, release, retired, service, task, waiver }
import ./records { Count, Finding }

fn with_incidents(take incidents: List<Incident>) -> Catalog {
  Catalog(Records { ..web_and_db(), incidents }, [])
}

fn with_exemptions(take exemptions: List<Exemption>) -> Catalog {
  Catalog(Records { ..web_and_db(), exemptions }, [])
}

test "an hour can't be counted twice" {
  counts = [count("web", 5, 1, 1), count("web", 6, 1, 1), count("web", 5, 1, 1)]
  expect Catalog(web_and_db(), counts) fails Problem.duplicate_count("web", _)
}

test "names and ids are unique" {
  expect Catalog(Records { services: [service("a"), service("a")] }, []) fails :duplicate(
    :service,
    "a",
  )
  expect with_incidents([
    incident("I", "web", 0, 1, []),
    incident("I", "db", 0, 1, []),
  ]) fails :duplicate(:incident, "I")
  expect with_exemptions([
    exemption("E", "web", 0, 1, 0),
    exemption("E", "db", 0, 1, 0),
  ]) fails :duplicate(:exemption, "E")
  expect with_tasks([task("T", "web", 0), task("T", "db", 0)]) fails :duplicate(:task, "T")
}

test "a team's name has one spelling" {
  services: List<Service> = [service("a", "café"), service("b", "cafe"), service("c", "café")]
  expect Catalog(Records { services }, []).accounts.size == 3

  other = service("d", each("Café", " café", "café\u{a0}", "cafe\u{301}"))
  expect Catalog(Records { services: services + [other] }, []) fails :two_team_spellings("a", "d")
}

test "whatever a record names has to exist" {
  expect Catalog(web_and_db(), [count("x", 0, 1, 1)]) fails :unknown(:service, "x")
  expect with_incidents([incident("I", "x", 0, 1, [])]) fails :unknown(:service, "x")
  expect with_incidents([incident("I", "web", 0, 1, [("x", 1)])]) fails :unknown(:service, "x")
  expect with_exemptions([exemption("E", "x", 0, 1, 0)]) fails :unknown(:service, "x")
  expect with_tasks([task("T", "x", 0)]) fails :unknown(:service, "x")
  expect with_tasks([Task { ..task("T", "web", 0), incident: "I" }]) fails :unknown(:incident, "I")
}

test "a record's times have to be in order" {
  expect with_incidents([incident("I", "web", 1, 1, [])]) fails :out_of_order(:incident, "I")
  expect with_incidents([incident("I", "web", 1, 2, [("db", 0)])]) fails :out_of_order(
    :incident,
    "I",
  )
  expect with_exemptions([exemption("E", "web", 1, 1, 0)]) fails :out_of_order(:exemption, "E")
  expect with_tasks([task("T", "web", 2, 1)]) fails :out_of_order(:task, "T")
}

test "findings about one hour that are made at the same time have to agree" {
  first = incident("I", "web", 0, 3, [("db", 9)])
  expect with_incidents([
    incident("J", "web", 2, 5, [("web", 9)]),
    first,
  ]) fails :conflicting_findings("I", "J")
  expect with_incidents([
    incident("I", "web", 0, 3, [("db", 9), ("web", 9)]),
  ]) fails :conflicting_findings("I", "I")

  compatible = each(
    incident("J", "web", 3, 5, [("web", 9)]),
    incident("J", "web", 2, 5, [("web", 10)]),
    incident("J", "web", 2, 5, [("db", 9)]),
  )
  expect with_incidents([first, compatible]).accounts["web"].blames.size == 2
}

test "findings conflict exactly when their periods share an hour, whatever is filed between them" {
  (from, other_from) = (each(0..4), each(0..4))
  (until, other_until) = (from + each(1, 3), other_from + each(1, 3))
  incidents: List<Incident> = [
    incident("I", "web", from, until, [("db", 20)]),
    incident("J", "web", 10, 11, [("db", 20)]),
    incident("K", "web", other_from, other_until, [("web", 20)]),
  ]

  if max(from, other_from) < min(until, other_until) {
    expect with_incidents(incidents) fails :conflicting_findings("I", "K")
  } else {
    expect with_incidents(incidents).accounts["web"].blames.size == 3
  }
}

test "of the tasks that are open when the counts begin, the oldest is named" {
  tasks: List<Task> = [task("A", "db", 3), task("B", "web", 2, 6), task("C", "db", 2)]
  records = Records { ..web_and_db(), tasks: each(tasks, tasks.reversed()) }
  expect Catalog(records, [count("web", 9, 1, 0), count("db", 5, 0, 1)]) fails :task_before_counts(
    "B",
    _,
  )
}

test "with no data, no task is older than the counts" {
  records = Records { ..web_and_db(), tasks: [task("A", "web", 0)] }
  expect Catalog(records, [count("web", 5, 0, 0)]).accounts["web"].tasks == records.tasks
}

test "a release has its own id, and a service and a task that are recorded" {
  first = release("R", "web", 0)
  expect with_releases([first, release("R", "db", 1)]) fails :duplicate(:release, "R")
  expect with_releases([release("R", "x", 0)]) fails :unknown(:service, "x")
  expect with_releases([Release { ..first, task: "T" }]) fails :unknown(:task, "T")
}

test "a release has to ship before its own service is retired" {
  services: List<Service> = [service("web"), retired("old", 5)]
  last = Release { ..release("R", "old", 0), shipped_at: hour(5) - 1us }
  releases: List<Release> = [last, release("S", "web", 6)]
  expect Catalog(Records { services, releases }, []).releases == releases

  late = Release { ..release("R", "old", each(5, 6)), emergency: each(false, true) }
  expect Catalog(Records { services, releases: [late] }, []) fails :release_when_retired("R", "old")
}

test "of the incidents that blame a retired service, the same one is named in any order" {
  incidents: List<Incident> = [
    incident("I", "web", 0, 5, [("old", 9)]),
    incident("J", "web", 5, 6, [("old", 9)]),
    Incident { ..incident("K", "web", 0, 1, [("old", 9)]), until: none },
  ]

  // An exemption for either service makes no difference.
  records = Records {
    services: [service("web"), retired("old", 5)],
    incidents: each(incidents, incidents.reversed()),
    exemptions: [exemption("E", each("web", "old"), 0, 9, 0)],
  }

  counts = [count("web", 4, 0, 1), count("web", 5, 0, 1)]
  expect Catalog(records, counts) fails :blamed_when_retired("J", "old")
}

test "a waiver has its own id, a team that's recorded, and some time in force" {
  first = waiver("W", "shop", 0, 1)
  expect with_waivers([first, waiver("W", "shop", 2, 3)]) fails :duplicate(:waiver, "W")
  expect with_waivers([waiver("W", each("web", "Shop", "shop "), 0, 1)]) fails :unknown(:team, _)
  expect with_waivers([waiver("W", "shop", 1, each(0, 1))]) fails :out_of_order(:waiver, "W")
  expect with_waivers([Waiver { ..first, expires_at: hour(0) + 1us }]).waivers.size == 1
}

test "records in different lists may share an id" {
  records = Records {
    ..web_and_db(),
    tasks: [task("1", "db", 0)],
    releases: [Release { ..release("1", "web", 0), task: "1" }],
    waivers: [waiver("1", "shop", 0, 1)],
  }

  expect Catalog(records, []).releases == records.releases
}

// In the order in which they're refused.
const faults: List<Problem> = [
  :duplicate(:service, "web"),
  :duplicate(:incident, "I"),
  :duplicate(:exemption, "E"),
  :duplicate(:task, "T"),
  :two_team_spellings("web", "odd"),
  :out_of_order(:incident, "J"),
  :unknown(:service, "at fault"),
  :unknown(:service, "of incident"),
  :out_of_order(:exemption, "F"),
  :unknown(:service, "of exemption"),
  :out_of_order(:task, "U"),
  :unknown(:incident, "of task"),
  :unknown(:service, "of task"),
  :unknown(:service, "of count"),
  :duplicate_count("db", hour(5)),
  :conflicting_findings("K", "K"),
  :duplicate_count("web", hour(5)),
  :task_before_counts("V", hour(5)),
  :blamed_when_retired("L", "old"),
  :duplicate(:release, "R"),
  :release_when_retired("S", "old"),
  :unknown(:task, "of release"),
  :duplicate(:waiver, "W"),
  :unknown(:team, "of waiver"),
  :out_of_order(:waiver, "X"),
]

// Input that has just the faults at these positions. Where they can, they share a record.
fn catalog_with_faults(positions: [Int]) -> Catalog {
  var records = Records {
    services: [service("web"), service("db"), retired("old", 5)],
    incidents: [incident("J", "web", 0, 1, []), incident("I", "web", 0, 1, [])],
    exemptions: [exemption("F", "web", 0, 1, 0), exemption("E", "web", 0, 1, 0)],
    tasks: [task("U", "web", 6), task("T", "web", 6)],
    releases: [release("S", "web", 6), release("R", "web", 6)],
    waivers: [waiver("X", "shop", 0, 1), waiver("W", "shop", 0, 1)],
  }

  var counts: List<Count> = [count("web", 5, 1, 1), count("db", 5, 1, 1)]
  for position, fault in faults {
    if not positions.has(position) { continue }
    match fault {
      :duplicate(:service, name) => records.services.push(service(name))
      :duplicate(:incident, id) => records.incidents.push(incident(id, "web", 0, 1, []))
      :duplicate(:exemption, id) => records.exemptions.push(exemption(id, "web", 0, 1, 0))
      :duplicate(:task, id) => records.tasks.push(task(id, "web", 6))
      :duplicate(:release, id) => records.releases.push(release(id, "web", 6))
      :duplicate(:waiver, id) => records.waivers.push(waiver(id, "shop", 0, 1))
      :two_team_spellings(_, name) => records.services.push(service(name, "Shop"))
      :out_of_order(:incident, _) => records.incidents[0].until = hour(0)
      :out_of_order(:exemption, _) => records.exemptions[0].until = hour(0)
      :out_of_order(:task, _) => records.tasks[0].done_at = hour(5)
      :out_of_order(:waiver, _) => records.waivers[0].expires_at = hour(0)
      :unknown(:service, "at fault") =>
        records.incidents[0].findings.push(Finding { at_fault: "at fault", found_at: hour(1) })
      :unknown(:service, "of incident") => records.incidents[0].service = "of incident"
      :unknown(:service, "of exemption") => records.exemptions[0].service = "of exemption"
      :unknown(:service, "of task") => records.tasks[0].service = "of task"
      :unknown(:service, name) => counts.push(count(name, 5, 0, 0))
      :unknown(:incident, id) => records.tasks[0].incident = id
      :unknown(:task, id) => records.releases[0].task = id
      :unknown(:team, name) => records.waivers[0].team = name
      :duplicate_count(name, _) => counts.push(count(name, 5, 0, 0))
      :conflicting_findings(id, _) =>
        records.incidents.push(incident(id, "db", 0, 1, [("web", 2), ("db", 2)]))
      :task_before_counts(id, _) => records.tasks.push(task(id, "web", 0))
      :blamed_when_retired(id, name) =>
        records.incidents.push(incident(id, "db", 5, 6, [(name, 6)]))
      :release_when_retired(_, name) => records.releases[0].service = name
      else => panic("it isn't one of the faults")
    }
  }

  Catalog(records, counts)
}

test "of any two faults, the one that comes first in the list is refused" {
  expect catalog_with_faults([]) succeeds
  for first in 0..faults.size {
    for second in first..faults.size {
      _ = catalog_with_faults([first, second]) catch problem {
        expect problem == faults[first]
        continue
      }

      panic("faults {first} and {second} were accepted")
    }
  }
}
