// Runs `gate` through the real main, on a simulated machine.
import server/scenarios { CommandResult }
import ../helpers { count, traffic }
import ../main {
  ask_gate, refusal, service_json, with_demo, with_empty_disk, write_inputs, write_retirements,
}

fn let_through(stdout: Str) -> CommandResult { CommandResult { exit_code: 0, stdout } }

test "neither caution nor another team's freeze holds a release" with scenarios {
  with_empty_disk(() => {
    counts = [count("web", 0, 992, 8), count("db", 0, 900, 100)] + traffic("db", 1, 3, good: 1000)
    write_inputs([service_json("web"), service_json("db", "platform")], counts)
    expect ask_gate("--service web --at 2027-01-01T03:59:00Z") == let_through("clear\n")
  })
}

test "a blocked release exits with 4, and gives every reason" with scenarios {
  with_empty_disk(() => {
    lists = `
      "tasks": [{"id": "T-1", "service": "db", "title": "Mend it",
        "opened_at": "2027-01-01T01:00:00Z"}],
      "waivers": [{"id": "W-1", "team": "platform", "reason": "Agreed launch",
        "granted_at": "2027-01-01T00:00:00Z", "expires_at": "2027-01-01T12:00:00Z"}]
      `
    services = [
      service_json("web"),
      service_json("cart"),
      service_json("api"),
      service_json("db", "platform"),
    ]
    counts = traffic("web", 0, 1, good: 1000)
      + traffic("web", 1, 4, good: 0)
      + [count("cart", 0, 980, 20), count("cart", 3, 960, 40)]
      + traffic("cart", 1, 3, good: 1000)
      + [count("api", 0, 900, 100)]
      + traffic("api", 1, 4, good: 1000)
      + traffic("db", 0, 4, good: 1000)
    write_inputs(services, counts, lists)
    stdout = """
      blocked
        api is frozen until 2027-01-01T21:00:00Z at the earliest.
        cart is frozen until 2027-01-01T13:00:00Z at the earliest.
        web has no recent data.

      """
    expect ask_gate("--service web --task T-1 --at 2027-01-01T04:00:00Z")
      == CommandResult { exit_code: 4, stdout }
  })
}

test "a release's own frozen service is told of its missing data in both ways" with scenarios {
  with_empty_disk(() => {
    counts = [count("web", 0, 900, 100), count("web", 3, 0, 0), count("web", 4, 1000, 0)]
    write_inputs([service_json("web")], counts)
    expect ask_gate("--service web --emergency --at 2027-01-01T04:30:00Z") == let_through("""
      emergency
        web is frozen until 2027-01-02T02:00:00Z at the earliest.
          It has no recent data, and can't thaw without counts.
        web has no recent data.

      """)
  })
}

test "without --at, the gate goes by the clock, so old counts hold a release" with scenarios {
  with_demo(() => {
    expect ask_gate("--service checkout")
      == CommandResult { exit_code: 4, stdout: "blocked\n  checkout has no recent data.\n" }
  })
}

test "an emergency is let through, and still told of the hold" with scenarios {
  with_empty_disk(() => {
    web = service_json("web", stale_after: 1)
    write_inputs([web], [count("web", 0, 1000, 0)])
    expect ask_gate("--service web --emergency --at 2027-01-01T02:00:00Z")
      == let_through("emergency\n  web has no recent data.\n")
  })
}

test "an emergency is let through even if it's marked twice" with scenarios {
  with_demo(() => {
    expect ask_gate("--service database --emergency --emergency --at 2027-01-07T00:00:00Z")
      == let_through(
        "emergency\n  database is frozen until 2027-01-07T16:00:00Z at the earliest.\n"
      )
  })
}

test "a fix needn't wait for the hour, and comes before a waiver" with scenarios {
  with_empty_disk(() => {
    lists = `
      "tasks": [{"id": "T-1", "service": "api", "title": "Mend it",
        "opened_at": "2027-01-01T02:20:00Z", "required": false}],
      "waivers": [{"id": "W-1", "team": "shop", "reason": "Agreed launch",
        "granted_at": "2027-01-01T00:00:00Z", "expires_at": "2027-01-01T12:00:00Z"}]
      `
    counts =
      traffic("web", 0, 2, good: 1000) + [count("api", 0, 900, 100), count("api", 1, 1000, 0)]
    write_inputs([service_json("web"), service_json("api")], counts, lists)
    expect ask_gate("--service web --task T-1 --at 2027-01-01T02:30:00Z")
      == let_through("fix T-1\n  api is frozen until 2027-01-01T21:00:00Z at the earliest.\n")
  })
}

test "a release that ships just as its task is done is a fix" with scenarios {
  with_empty_disk(() => {
    lists = `
      "tasks": [{"id": "T-1", "service": "web", "title": "Mend it",
        "opened_at": "2027-01-01T01:00:00Z", "done_at": "2027-01-01T02:30:00Z"}],
      "waivers": [{"id": "W-1", "team": "shop", "reason": "Agreed launch",
        "granted_at": "2027-01-01T01:00:00Z", "expires_at": "2027-01-01T09:00:00Z"}]
      `
    write_inputs(
      [service_json("web")],
      [count("web", 0, 900, 100), count("web", 1, 1000, 0)],
      lists,
    )

    hold = "  web is frozen until 2027-01-01T21:00:00Z at the earliest.\n"
    expect ask_gate("--service web --task T-1 --at 2027-01-01T02:30:00Z")
      == let_through("fix T-1\n{hold}")
    expect ask_gate("--service web --task T-1 --at 2027-01-01T02:30:00.000001Z")
      == let_through("waived W-1\n{hold}")
  })
}

test "the gate comes after the releases that are recorded by its time" with scenarios {
  with_empty_disk(() => {
    lists = `
      "waivers": [
        {"id": "W-1", "team": "shop", "reason": "Agreed launch",
          "granted_at": "2027-01-01T00:00:00Z", "expires_at": "2027-01-01T12:00:00Z"},
        {"id": "W-2", "team": "shop", "reason": "Agreed launch",
          "granted_at": "2027-01-01T01:00:00Z", "expires_at": "2027-01-01T06:00:00Z"}
      ],
      "releases": [
        {"id": "R-2", "service": "web", "shipped_at": "2027-01-01T02:16:00Z"},
        {"id": "R-1", "service": "web", "shipped_at": "2027-01-01T02:15:00Z"}
      ]
      `
    write_inputs([service_json("web")], [], lists)

    // It stores nothing, so asking again uses up no waiver.
    for _ in 0..2 {
      expect ask_gate("--service web --at 2027-01-01T02:15:00Z")
        == let_through("waived W-1\n  web has no recent data.\n")
    }
  })
}

test "a retired service doesn't freeze its team as its window empties" with scenarios {
  with_empty_disk(() => {
    write_retirements(2, [count("web", 25, 1000, 0)])
    expect ask_gate("--service web --at 2027-01-02T02:00:00Z") == let_through("clear\n")
  })
}

test "the gate says which frozen services have no recent data, or are retired" with scenarios {
  with_empty_disk(() => {
    incidents = `
      "incidents": [{"id": "INC-1", "service": "web",
        "from": "2027-01-01T00:00:00Z", "until": "2027-01-01T01:00:00Z",
        "findings": [{"at_fault": "vendor", "found_at": "2027-01-01T01:00:00Z"}]}]
      `
    services = [
      service_json("web", stale_after: 1),
      service_json("old", retired_at: 2, stale_after: 2),
      service_json("fax", retired_at: 2),
      service_json("vendor"),
    ]
    counts = [count("web", 0, 999, 1)]
      + traffic("web", 1, 4, good: 1000)
      + [count("old", 0, 1000, 0), count("old", 1, 0, 500)]
      + [count("fax", 0, 1000, 0), count("fax", 1, 0, 500)]
    write_inputs(services, counts, incidents)
    stdout = """
      blocked
        fax is frozen until 2027-01-02T02:00:00Z at the earliest.
          It was frozen when it was retired, so it stays until it thaws.
        old is frozen until 2027-01-02T02:00:00Z at the earliest.
          It has no recent data, and can't thaw without counts.
          It was frozen when it was retired, so it stays until it thaws.
        vendor is frozen until 2027-01-02T01:00:00Z at the earliest.
          It has no recent data, and can't thaw without counts.

      """
    expect ask_gate("--service web --at 2027-01-01T04:30:00Z")
      == CommandResult { exit_code: 4, stdout }
  })
}

test "an unknown service or task is a wrong option, even if nothing is held" with scenarios {
  with_demo(() => {
    more = "--emergency --at 2027-01-07T00:00:00Z"
    expect ask_gate("--service shop {more}") == refusal(2, "service shop isn't in the records")
    expect ask_gate("--service checkout --task T-9 {more}")
      == refusal(2, "task T-9 isn't in the records")
    expect ask_gate(more).exit_code == 2
  })
}

test "an unknown task is a wrong option, even for an emergency with no tasks" with scenarios {
  with_empty_disk(() => {
    write_inputs([service_json("web"), service_json("db", "platform")], [count("web", 0, 1000, 0)])
    expect ask_gate("--service web --task T-9 --emergency --at 2027-01-01T01:00:00Z")
      == refusal(2, "task T-9 isn't in the records")
  })
}

test "a service is a wrong option for the gate from the moment it's retired" with scenarios {
  with_empty_disk(() => {
    write_retirements(2)
    expect ask_gate("--service old --at 2027-01-01T01:59:59.999999Z") == let_through("clear\n")

    at = each("2027-01-01T02:00:00Z", "2028-01-01T00:00:00Z")
    expect ask_gate("--service old --at {at}{each("", " --emergency", " --task T-9")}")
      == refusal(2, "service old is retired")
  })
}
