import ./helpers { count, exemption, hour, incident, service }
import ./records { Incident, Records, Service }

// web fails 7 requests in hour 2.
fn outage(take incidents: List<Incident>, take exemptions: List<Exemption> = []) -> Catalog {
  services: List<Service> = [service("web"), service("db"), service("dns")]
  Catalog(Records { services, incidents, exemptions }, [
    count("web", 1, 9, 0),
    count("web", 2, 3, 7),
  ])
}

fn payers(catalog: Catalog, at: Int) -> List<Payer> {
  ledger(catalog, hour(at)).map(charge => charge.payer)
}

test "a service pays for its own failures, once their hour has ended" {
  catalog = outage([incident("I", "web", 2, 3, [])])
  expect payers(catalog, 2).is_empty()
  expect ledger(catalog, hour(3))
    == [Charge { count: count("web", 2, 3, 7), payer: :budget("web"), incident: none }]
}

test "each finding moves the charge, from when it's made" {
  catalog = outage([incident("I", "web", 2, 3, [("web", 9), ("db", 5), ("dns", 7)])])
  expect payers(catalog, 4) == [:budget("web")]
  expect payers(catalog, 5) == [:budget("db")]
  expect payers(catalog, 7) == [:budget("dns")]
  expect payers(catalog, 9) == [:budget("web")]
  expect ledger(catalog, hour(5))[0].incident == "I"
}

test "a decision takes effect at the next whole hour, as it does for the standings" {
  catalog = outage([], [Exemption { ..exemption("E", "web", 2, 3, 5), granted_at: hour(5) + 10m }])
  expect ledger(catalog, hour(5) + 20m)[0].payer == :budget("web")
  expect payers(catalog, 6) == [:exemption("E")]
}

test "a period covers its first hour, and not the one that starts as it ends" {
  catalog = outage(
    [incident("I", "web", 0, 2, [("db", 5)]), incident("J", "web", 3, 4, [("db", 5)])],
    [exemption("E", "web", 0, 2, 0), exemption("F", "web", 3, 4, 0)],
  )
  expect payers(catalog, 9) == [:budget("web")]
}

test "an incident that's still going on covers every later hour" {
  expect payers(outage([Incident { ..incident("I", "web", 0, 1, [("db", 0)]), until: none }]), 3)
    == [:budget("db")]
}

test "of two exemptions, the first to be granted takes the charge" {
  catalog = outage([], [exemption("A", "web", 0, 9, 6), exemption("B", "web", 2, 3, 5)])
  expect payers(catalog, 4) == [:budget("web")]
  expect payers(catalog, each(5, 6)) == [:exemption("B")]
}

test "of two exemptions that are granted together, the lower id takes the charge" {
  both: List<Exemption> = [exemption("A", "web", 2, 3, 5), exemption("B", "web", 0, 9, 5)]
  expect payers(outage([], each(both, both.reversed())), 5) == [:exemption("A")]
}

test "a charge names the incident whose finding decided it, even if it's exempt" {
  incidents: List<Incident> = [
    incident("H", "web", 0, 2, [("dns", 3), ("dns", 9)]),
    incident("I", "web", 2, 3, [("db", 7)]),
    incident("J", "web", 1, 4, [("dns", 5)]),
  ]

  catalog = outage(each(incidents, incidents.reversed()), [exemption("E", "db", 2, 3, 8)])
  (at, named) = each((4, "none"), (5, "J"), (7, "I"), (9, "I"))
  expect (ledger(catalog, hour(at))[0].incident else "none") == named
}

test "an exemption excuses only the service that's at fault" {
  catalog = outage(
    [incident("I", "web", 2, 3, [("db", 5)])],
    [exemption("W", "web", 2, 3, 0), exemption("D", "db", 2, 3, 7)],
  )
  expect payers(catalog, 3) == [:exemption("W")]
  expect payers(catalog, 5) == [:budget("db")]
  expect payers(catalog, 7) == [:exemption("D")]
}

test "blame isn't passed along, so two services can blame each other" {
  catalog =
    outage([incident("I", "web", 2, 3, [("db", 5)]), incident("J", "db", 2, 3, [("web", 6)])])
  expect payers(catalog, 9) == [:budget("db")]
}

test "a move refunds one budget as it charges the other" {
  by_budget =
    postings(outage([incident("I", "web", 2, 3, [("db", 5)])], [exemption("D", "db", 2, 3, 7)]))
  expect by_budget["web"].map(posting => (posting.at, posting.failures))
    == [(hour(3), 7), (hour(5), -7)]
  expect by_budget["db"].map(posting => (posting.at, posting.failures))
    == [(hour(5), 7), (hour(7), -7)]
  expect by_budget["dns"].is_empty()
}
