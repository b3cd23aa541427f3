import ./catalog { Catalog }
import ./helpers { count, hour, incident, release, retired, service, task, traffic }
import ./records { Count, Incident, Records, Service }

// The lines below the table.
fn ways_out(records: Records, take counts: List<Count>, at: Int) -> Text {
  text = standings(Report(Catalog(records, counts), hour(at)))
  text[(text.find_bytes("Team ") else panic("there's a team"))..]
}

test "each frozen service's way out has its own thresholds, tasks and times" {
  policy = Policy { target: 90, window_days: 1 }
  records = Records {
    services: [
      Service { ..service("api"), policy: Policy { ..policy, exit_below: 20, min_coverage: 100 } },
      service("cart"),
      Service { ..service("web"), policy: Policy { ..policy, exit_below: 65, min_coverage: 95 } },
    ],
    tasks: [task("A", "web", 33), task("B", "web", 32), task("C", "web", 32, 34)],
  }

  counts = traffic("api", 0, 38, [(35, 300)])
    + traffic("cart", 0, 40)
    + traffic("web", 0, 37, [(30, 300)])
    + [count("web", 39, 150, 0)]
  expect ways_out(records, counts, 40) == """
    Team shop: frozen until 2027-01-03T16:00:00Z at the earliest
      api froze at 2027-01-02T12:00:00Z. It has to:
        - bring its spending below 20% of its allowance
        - have counts for 100% of its window's hours
        - have a count for the latest hour
        It could thaw at 2027-01-03T16:00:00Z, with no more failures and 100 good requests an hour.
      web froze at 2027-01-02T07:00:00Z. It has to:
        - bring its spending below 65% of its allowance
        - have counts for 95% of its window's hours
        - finish B: Write the postmortem
        - finish A: Write the postmortem
        It could thaw at 2027-01-03T14:00:00Z, with no more failures and 150 good requests an hour.

    """
}

test "a service that has frozen before is given the start of the freeze that it's in" {
  counts = traffic("web", 0, 200, [(30, 300), (80, 300), (85, 300), (130, 300)])
  (at, froze) = each((40, 31), (90, 81), (140, 131))
  expect ways_out(Records { services: [service("web")] }, counts, at).lines()[1]
    == "  web froze at {format_time(hour(froze))}. It has to:"
}

test "a new service isn't asked for counts from before it began" {
  records = Records { services: [service("web", window_days: 28)] }
  expect ways_out(records, [count("web", 0, 100, 20), count("web", 2, 1000, 0)], 3) == """
    Team shop: frozen until 2027-01-01T10:00:00Z at the earliest
      web froze at 2027-01-01T01:00:00Z. It has to:
        - have counts for 90% of its window's hours, from its first count on
        It could thaw at 2027-01-01T10:00:00Z, with no more failures and 1,000 good requests an hour.

    """
}

test "at any age, a freeze lifts just when the coverage that was asked for is reached" {
  (days, first, gap) = (each(1, 3), each(0, 30, 110), each(15, 40, 100))
  records = Records {
    services: [service("web"), service("db", window_days: days)],
    incidents: [incident("I", "web", 0, 1, [("db", 1)])],
  }

  // db is frozen by a moved charge, and may have had no count yet. Its counts resume at `now`.
  now = if first > 100 { first } else { first + gap }
  var counts = [count("web", 0, 0, 1)] + traffic("db", now, now + 100)
  if first < now { counts.push(count("db", first, 0, 1)) }

  text = ways_out(records, counts, now)
  asks_for_whole_window = text.contains("90% of its window's hours\n")
  expect asks_for_whole_window
    != text.contains("90% of its window's hours, from its first count on\n")

  catalog = Catalog(records, counts)
  for end in now + 1..now + 100 {
    start = if asks_for_whole_window { end - days * 24 } else { max(end - days * 24, first) }
    counted = counts.count(each => each.service == "db" and hour(start) <= each.hour < hour(end))
    db = Report(catalog, hour(end)).teams[0].services[0]
    expect (db.standing != :frozen) == (counted * 100 >= (end - start) * 90)
  }
}

test "every open task is listed, however many there are" {
  tasks = List.filled_by(200, number => task("T{number.zero_pad(3)}", "web", 32))
  text =
    ways_out(Records { services: [service("web")], tasks }, traffic("web", 0, 40, [(30, 300)]), 40)
  expect text.lines()[3..203].join("\n")
    == tasks.map(each => "    - finish {each.id}: {each.title}").join("\n")
}

test "an outage that took the monitoring down is named, though the team is normal" {
  records = Records {
    services: [service("web", window_days: 28)],
    incidents: [incident("INC-1", "web", 700, 760, [])],
  }

  expect ways_out(records, traffic("web", 0, 700) + traffic("web", 760, 800), 800)
    == "Team shop: normal\n  web has no data for 60 hours of INC-1.\n"
}

test "an incident's hours before the first count have no data either" {
  records = Records {
    services: [service("web", window_days: 90)],
    incidents: [incident("INC-1", "web", -1000, 5, [])],
  }

  expect ways_out(records, traffic("web", 0, 10), 10)
    == "Team shop: normal\n  web has no data for 1,000 hours of INC-1.\n"
}

test "a forgotten incident that moves a later outage's charge is named" {
  records = Records {
    services: [service("web", window_days: 28), service("db", "storage", 28)],
    incidents: [Incident { ..incident("INC-1", "web", 720, 721, [("db", 722)]), until: none }],
  }

  counts = traffic("web", 0, 1600, [(1560, 50_000)]) + traffic("db", 0, 1600)
  expect ways_out(records, counts, 1600).starts_with("""
    Team shop: normal
      web has had INC-1 open since 2027-01-31T00:00:00Z.
    Team storage: frozen
    """)
}

test "a retired service's incidents are still named, even if its team has no other service" {
  records = Records {
    services: [service("web"), retired("old", 10), retired("fax", 10, "office")],
    incidents: [
      incident("INC-1", "web", 11, 99, []),
      incident("INC-2", "old", 9, 99, []),
      incident("INC-3", "fax", 7, 9, []),
    ],
  }

  counts = traffic("web", 0, 99) + traffic("old", 0, 10) + traffic("fax", 0, 8)
  expect ways_out(records, counts, 12) == """
    Team shop: normal
      old has no data for 2 hours of INC-2.
      old has had INC-2 open since 2027-01-01T09:00:00Z.
      web has had INC-1 open since 2027-01-01T11:00:00Z.
    Teams with no service left:
      fax has no data for 1 hour of INC-3.

    """
  expect ways_out(records, counts, 123) == "Team shop: caution\n"
}

test "a frozen service says why it's still there, once it's retired" {
  counts = traffic("old", 0, 35, [(30, 300)])
  (before, after) =
    (Records { services: [service("old")] }, Records { services: [retired("old", 35)] })
  expect ways_out(after, counts, 34) == ways_out(before, counts, 34)
  expect ways_out(after, counts, 35)
    == ways_out(before, counts, 35)
      + "    It was frozen when it was retired, so it stays until it thaws.\n"
}

test "a name in the ledger can't run as a spreadsheet's formula" {
  charge = Charge { count: count("web", 0, 1, 2), payer: :exemption("=1+1"), incident: none }
  expect ledger([charge]).contains("'=1+1")
}

test "a release is listed with its exact time" {
  (after, printed) = each((0s, "00Z"), (500ms, "00.500Z"), (1us, "00.000001Z"))
  var shipped = release("R", "web", 0)
  shipped.shipped_at += after
  ruling = Ruling { release: shipped, standing: :caution, verdict: :clear }
  expect releases([ruling]).lines()[1] == "R,web,2027-01-01T00:00:{printed},caution,clear,"
}

test "a name in the list of releases can't run as a spreadsheet's formula" {
  ruling = Ruling { release: release("=1+1", "web", 0), standing: :frozen, verdict: :waived("@W") }
  expect releases([ruling]).lines()[1]
    == `"'=1+1","web","2027-01-01T00:00:00Z","frozen","waived","'@W"`
}

test "a name can't forge a line of the gate's answer" {
  forged = Decision { verdict: :fix("T\nclear"), holds: [:no_recent_data("web\nclear")] }
  expect decision(forged) == "fix T\u{fffd}clear\n  web\u{fffd}clear has no recent data.\n"
}

test "rounding never makes overspending look as if it fits" {
  policy = Policy { target: 99.9 }
  expect usage_cells(policy, Usage { good: 999_000, spent: 1000 })[..3]
    == ["1,000.0", "1,000", "100.0%"]
  expect usage_cells(policy, Usage { good: 998_999, spent: 1000 })[..3]
    == ["999.9", "1,000", "100.1%"]
}
