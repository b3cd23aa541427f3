import ./helpers { count, hour, release, service, task, traffic, waiver }
import ./records { Count, Records, Task }

// web and api are shop's, and db is storage's. api freezes its team from hour 31 until hour 55.
fn catalog_with(
  take releases: List<Release>,
  take waivers: List<Waiver> = [],
  take tasks: List<Task> = [],
) -> Catalog {
  Catalog(
    Records {
      services: [service("web"), service("api"), service("db", "storage")],
      tasks,
      releases,
      waivers,
    },
    traffic("web", 0, 99) + traffic("api", 0, 99, [(30, 300)]) + traffic("db", 0, 99),
  )
}

fn verdicts(catalog: Catalog) -> List<Verdict> {
  rulings(catalog, hour(999)).map(ruling => ruling.verdict)
}

// Releases of web at these times, in this order.
fn shipped(times: [Moment]) -> List<Release> {
  List.filled_by(times.size, at => Release { id: "R{at}", service: "web", shipped_at: times[at] })
}

test "a freeze holds all of a team's services from its first hour to its last, and nobody else's" {
  releases = shipped([hour(31) - 1us, hour(31), hour(55) - 1us, hour(55)])
  expect verdicts(catalog_with(releases)) == [:clear, :blocked, :blocked, :clear]
  expect verdicts(catalog_with([release("R", "db", 40)])) == [:clear]
}

test "data is recent for stale_after hours, once its own hour has ended" {
  // The longest is far longer than the window.
  stale_after = each(1, 3, 65_535)
  var web = service("web")
  web.policy.stale_after = stale_after
  stale = hour(6 + stale_after)
  records = Records {
    services: [web, service("api")],
    releases: shipped([hour(6) - 1us, hour(6), stale - 1us, stale]),
  }

  counts: List<Count> = [count("web", 5, 1, 0), count("web", 6, 0, 0), count("api", 6, 1, 0)]
  expect rulings(Catalog(records, counts), stale).map(ruling => ruling.verdict)
    == [:blocked, :clear, :clear, :blocked]
}

test "a fix is for a task of the team, from the moment it's opened until it's done" {
  (opened, done) = (hour(40) + 10m, hour(41) + 20m)
  tasks: List<Task> = [
    Task { ..task("T", "api", 0), required: each(true, false), opened_at: opened, done_at: done },
    task("U", "db", 35),
  ]

  releases = shipped([opened - 1us, opened, done - 1us, done])
  expect verdicts(catalog_with(releases.map(one => Release { ..one, task: "T" }), tasks: tasks))
    == [:blocked, :fix("T"), :fix("T"), :blocked]
  expect verdicts(catalog_with([Release { ..releases[1], task: "U" }], tasks: tasks)) == [:blocked]
}

test "a waiver is in force from the moment it's granted until it expires" {
  (at, verdict) = each(
    (hour(40) - 1us, Verdict.blocked),
    (hour(40), Verdict.waived("W")),
    (hour(41) - 1us, Verdict.waived("W")),
    (hour(41), Verdict.blocked),
  )
  expect verdicts(catalog_with(shipped([at]), [waiver("W", "shop", 40, 41)])) == [verdict]
}

test "each of a team's waivers is used once, and the first to expire goes first" {
  waivers: List<Waiver> = [
    waiver("A", "shop", 0, 50),
    waiver("B", "shop", 39, 45),
    waiver("C", "shop", 41, 42),
    waiver("D", "storage", 0, 50),
  ]

  expect verdicts(catalog_with(shipped([hour(40); 3]), waivers))
    == [:waived("B"), :waived("A"), :blocked]
}

test "only a release that has no other way through uses up a waiver" {
  releases: List<Release> = [
    Release { ..release("A", "web", 20), emergency: true },
    Release { ..release("B", "web", 40), emergency: true, task: "T" },
    Release { ..release("C", "web", 41), task: "T" },
    release("D", "web", 42),
  ]

  expect verdicts(catalog_with(releases, [waiver("W", "shop", 0, 99)], [task("T", "web", 10)]))
    == [:clear, :emergency, :fix("T"), :waived("W")]
}
