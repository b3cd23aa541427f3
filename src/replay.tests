import ./catalog { Catalog }
import ./charges
import ./helpers { count, exemption, hour, incident, service, task, traffic }
import ./records { Finding, Incident, Records, Service }

fn plain() -> Records { Records { services: [service("web"), service("db")] } }

// Each change as its hour and its standing.
fn history(records: Records, take counts: List<Count>, name: Str = "web") -> List<(Int, Standing)> {
  catalog = Catalog(records, counts)
  track = replay(catalog.account(name), charges.postings(catalog)[name], hour(60_000_000))
  track.history.map(change => ((change.at - hour(0)) / 1h, change.standing))
}

// web overspends in hour 30, which leaves the window at 55. Its counts stop at 100, and by 103 too
// many hours are missing.
fn outage() -> List<Count> { traffic("web", 0, 100, [(30, 300)]) }

test "failures lead through caution to a freeze, which lifts as they age" {
  expect history(plain(), traffic("web", 0, 100, [(30, 100), (31, 100), (32, 100)]))
    == [(1, :normal), (32, :caution), (33, :frozen), (56, :normal), (103, :caution)]
}

test "a freeze waits for the last required task" {
  records = Records { ..plain(), tasks: [task("A", "web", 32, 40), task("B", "web", 50, 70)] }
  expect history(records, outage()) == [(1, :normal), (31, :frozen), (70, :normal), (103, :caution)]
}

test "finished tasks don't lift a freeze early, and another service's don't hold it" {
  records = Records { ..plain(), tasks: [task("A", "web", 32, 33), task("B", "db", 32)] }
  expect history(records, outage()) == [(1, :normal), (31, :frozen), (55, :normal), (103, :caution)]
}

test "a finding moves the freeze, and the charge still ages from when it failed" {
  records = Records { ..plain(), incidents: [incident("I", "web", 30, 31, [("db", 40)])] }
  counts = outage() + traffic("db", 0, 100)
  expect history(records, counts) == [(1, :normal), (31, :frozen), (40, :normal), (103, :caution)]
  expect history(records, counts, "db")
    == [(1, :normal), (40, :frozen), (55, :normal), (103, :caution)]
}

test "a finding takes effect at the end of its hour" {
  findings: List<Finding> = [Finding { at_fault: "db", found_at: hour(40) + 1s }]
  records = Records {
    ..plain(),
    incidents: [Incident { ..incident("I", "web", 30, 31, []), findings }],
  }

  expect history(records, outage())[2] == (41, :normal)
  expect history(records, outage(), "db") == [(41, :frozen)]
}

test "a finding about hours that have left the window freezes nobody" {
  records = Records { ..plain(), incidents: [incident("I", "web", 30, 31, [("db", 55)])] }
  expect history(records, outage() + traffic("db", 0, 100), "db") == [(1, :normal), (103, :caution)]
}

test "a window is as long as its policy says" {
  days = each(7, 28, 30, 90, 400)
  records = Records { services: [service("web", window_days: days)] }
  counts = traffic("web", 0, days * 24 + 40, [(30, 1_000_000)])
  expect history(records, counts)[..3] == [(1, :normal), (31, :frozen), (31 + days * 24, :normal)]
}

test "a finding or an exemption moves the charge however late it comes" {
  // An outage in hour 30 is in a window of 90 days until 2191.
  decided = each(30 + 7 * 24, 30 + 40 * 24, 2190)
  services: List<Service> = [service("web", window_days: 90), service("db", window_days: 90)]
  counts = traffic("web", 0, 2200, [(30, 1_000_000)]) + traffic("db", 0, 2200)

  blamed = Records { services, incidents: [incident("I", "web", 30, 31, [("db", decided)])] }
  expect history(blamed, counts)[..3] == [(1, :normal), (31, :frozen), (decided, :normal)]
  expect history(blamed, counts, "db")[..3] == [(1, :normal), (decided, :frozen), (2191, :normal)]

  excused = Records { services, exemptions: [exemption("E", "web", 30, 31, decided)] }
  expect history(excused, counts) == history(blamed, counts)
}

test "a moved charge lasts for the window of the service that pays" {
  records = Records {
    services: [service("web"), service("db", window_days: 30)],
    incidents: [incident("I", "web", 30, 31, [("db", 500)])],
  }

  counts = traffic("web", 0, 100, [(30, 1_000_000)]) + traffic("db", 0, 800)
  expect history(records, counts, "db")[..3] == [(1, :normal), (500, :frozen), (751, :normal)]
}

test "an exemption that's granted in advance prevents a freeze" {
  records = Records { ..plain(), exemptions: [exemption("E", "web", 30, 31, 0)] }
  expect history(records, outage()) == [(1, :normal), (103, :caution)]
}

test "a freeze can't be waited out with the monitoring off" {
  until_dark = traffic("web", 0, 31, [(30, 300)])
  expect history(plain(), until_dark) == [(1, :normal), (31, :frozen)]

  // 90% of the window is 22 hours.
  expect history(plain(), until_dark + traffic("web", 5000, 5030))[2] == (5022, :normal)
}

test "a dependency that was frozen before its first count can thaw on one good request" {
  records = Records { ..plain(), incidents: [incident("I", "web", 30, 31, [("db", 40)])] }
  expect history(records, outage() + [count("db", 800, 1, 0)], "db")[..2]
    == [(40, :frozen), (801, :normal)]
}

test "a service with no counts is never normal" {
  expect history(plain(), outage(), "db").is_empty()
}

test "the largest counts, before 1970, don't overflow" {
  most = Int.max_value()
  counts: List<Count> = [count("web", -9_000_000, most, 0), count("web", -8_999_999, most, most)]
  expect history(plain(), counts) == [(-8_999_999, :normal), (-8_999_998, :frozen)]
}
