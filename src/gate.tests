import ./helpers { count, hour, release, retired, service, task, traffic, waiver }
import ./records { Count, Records, Task }

// web and api are shop's, and db is storage's. api freezes its team from hour 31 until hour 55.
fn catalog_with(
  take releases: List<Release>,
  take waivers: List<Waiver> = [],
  take tasks: List<Task> = [],
) -> Catalog {
  Catalog(
    Records {
      services: [service("web"), service("api"), service("db", "storage")],
      tasks,
      releases,
      waivers,
    },
    traffic("web", 0, 99) + traffic("api", 0, 99, [(30, 300)]) + traffic("db", 0, 99),
  )
}

fn verdicts(catalog: Catalog) -> List<Verdict> {
  rulings(catalog, hour(999)).map(ruling => ruling.verdict)
}

// Releases of web at these times, in this order.
fn shipped(times: [Moment]) -> List<Release> {
  List.filled_by(times.size, at => Release { id: "R{at}", service: "web", shipped_at: times[at] })
}

test "a freeze holds all of a team's services from its first hour to its last, and nobody else's" {
  releases = shipped([hour(31) - 1us, hour(31), hour(55) - 1us, hour(55)])
  expect verdicts(catalog_with(releases)) == [:clear, :blocked, :blocked, :clear]
  expect verdicts(catalog_with([release("R", "db", 40)])) == [:clear]
}

test "data is recent for stale_after hours, once its own hour has ended" {
  // The longest is far longer than the window.
  stale_after = each(1, 3, 65_535)
  var web = service("web")
  web.policy.stale_after = stale_after
  stale = hour(6 + stale_after)
  records = Records {
    services: [web, service("api")],
    releases: shipped([hour(6) - 1us, hour(6), stale - 1us, stale]),
  }

  counts: List<Count> = [count("web", 5, 1, 0), count("web", 6, 0, 0), count("api", 6, 1, 0)]
  expect rulings(Catalog(records, counts), stale).map(ruling => ruling.verdict)
    == [:blocked, :clear, :clear, :blocked]
}

test "a fix is for a task of the team, from the moment it's opened to the moment it's done" {
  (opened, done) = (hour(40) + 10m, hour(41) + 20m)
  tasks: List<Task> = [
    Task { ..task("T", "api", 0), required: each(true, false), opened_at: opened, done_at: done },
    task("U", "db", 35),
  ]

  releases = shipped([opened - 1us, opened, done - 1us, done, done + 1us])
  expect verdicts(catalog_with(releases.map(one => Release { ..one, task: "T" }), tasks: tasks))
    == [:blocked, :fix("T"), :fix("T"), :fix("T"), :blocked]
  expect verdicts(catalog_with([Release { ..releases[1], task: "U" }], tasks: tasks)) == [:blocked]
}

test "a waiver is in force from the moment it's granted until it expires" {
  (at, verdict) = each(
    (hour(40) - 1us, Verdict.blocked),
    (hour(40), Verdict.waived("W")),
    (hour(41) - 1us, Verdict.waived("W")),
    (hour(41), Verdict.blocked),
  )
  expect verdicts(catalog_with(shipped([at]), [waiver("W", "shop", 40, 41)])) == [verdict]
}

test "each of a team's waivers is used once, and the first to expire goes first" {
  waivers: List<Waiver> = [
    waiver("A", "shop", 0, 50),
    waiver("B", "shop", 39, 45),
    waiver("C", "shop", 41, 42),
    waiver("D", "storage", 0, 50),
  ]

  expect verdicts(catalog_with(shipped([hour(40); 3]), waivers))
    == [:waived("B"), :waived("A"), :blocked]
}

test "only a release that has no other way through uses up a waiver" {
  releases: List<Release> = [
    Release { ..release("A", "web", 20), emergency: true },
    Release { ..release("B", "web", 40), emergency: true, task: "T" },
    Release { ..release("C", "web", 41), task: "T" },
    release("D", "web", 42),
  ]

  expect verdicts(catalog_with(releases, [waiver("W", "shop", 0, 99)], [task("T", "web", 10)]))
    == [:clear, :emergency, :fix("T"), :waived("W")]
}

test "a team with no remaining service still has its releases listed" {
  records = Records {
    services: [retired("web", 9)],
    releases: shipped([hour(0), hour(8)]),
    waivers: [waiver("W", "shop", 0, 99)],
  }

  expect verdicts(Catalog(records, traffic("web", 0, 9))) == [:waived("W"), :clear]
}

// api would freeze at hour 31, and its failures leave the window at hour 55.
fn with_api_retired(at: Int, counted_until: Int, take tasks: List<Task> = []) -> Catalog {
  Catalog(
    Records {
      services: [service("web"), retired("api", at)],
      tasks,
      releases: shipped([hour(40), hour(54), hour(55), hour(60), hour(98)]),
    },
    traffic("web", 0, 99) + traffic("api", 0, counted_until, [(30, 300), (90, 300)]),
  )
}

test "retiring a frozen service doesn't lift its team's freeze" {
  catalog = with_api_retired(each(31, 35), 35)
  expect verdicts(catalog) == [Verdict.blocked; 5]

  freeze = Freeze {
    service: "api",
    earliest_thaw: hour(55),
    has_recent_data: true,
    is_retired: true,
  }

  expect decide(catalog, Proposal { service: "web", at: hour(35) })
    == Decision { verdict: :blocked, holds: [:frozen(freeze)] }
  expect decide(catalog, Proposal { service: "api", at: hour(35) }) fails Retired { service: "api" }
}

test "a freeze says that its service is retired, or has no recent data, from just that moment" {
  (at, is_retired, has_data) = each(
    (hour(35) - 1us, false, true),
    (hour(35), true, true),
    (hour(38) - 1us, true, true),
    (hour(38), true, false),
    (hour(9000), true, false),
  )
  holds = decide(with_api_retired(35, 35), Proposal { service: "web", at }).holds
  expect holds[0] is :frozen(freeze)
    and (freeze.is_retired, freeze.has_recent_data) == (is_retired, has_data)
}

test "a service that's retired while frozen leaves for good once it has thawed" {
  expect verdicts(with_api_retired(35, 99)) == [:blocked, :blocked, :clear, :clear, :clear]
  expect verdicts(with_api_retired(35, 99, [task("T", "api", 32, 60)]))
    == [:blocked, :blocked, :blocked, :clear, :clear]
}

test "a retired service's stray failures and open tasks hold nothing, but a task makes a fix" {
  catalog = with_api_retired(30, 99, [task("T", "api", 20)])
  expect verdicts(catalog) == [Verdict.clear; 5]
  expect decide(catalog, Proposal { service: "web", at: hour(200), task: "T" })
    == Decision { verdict: :fix("T"), holds: [:no_recent_data("web")] }
}
