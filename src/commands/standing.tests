// Runs `standing` through the real main, on a simulated machine.
import server/scenarios { run_command, write_file }
import ../helpers { count, traffic }
import ../main {
  demo_records, output_of, service_json, with_demo, with_empty_disk, write_inputs,
  write_retirements,
}
import ../records { format_time }

test "standing shows each budget, and the way out of a freeze" with scenarios {
  with_demo(() => {
    expect output_of("standing", "2027-01-07T00:59:00Z") == """
      Standings at 2027-01-07T00:00:00Z

      team       service   standing  target  allowance  spent    used  hours with data
      discovery  search    caution    99.5%      672.5    600   89.3%            46/48
      platform   database  frozen    99.95%      480.3    730  152.0%            48/48
      shop       checkout  normal     99.9%      383.2      0    0.0%            48/48

      Team discovery: caution
      Team platform: frozen until 2027-01-07T16:00:00Z at the earliest
        database froze at 2027-01-06T10:00:00Z. It has to:
          - bring its spending below 50% of its allowance
          - finish T-2 (from INC-1): Alert on replica lag
          It could thaw at 2027-01-07T16:00:00Z, with no more failures and 25,000 good requests an hour.
      Team shop: normal

      """
  })
}

test "without --at, the report is for the clock's time" with scenarios {
  with_demo(() => {
    now = format_time(Clock.now().round_down(1h))
    expect run_command("standing records.json counts.csv").stdout == output_of("standing", now)
  })
}

test "a title can't forge a line of the report" with scenarios {
  with_demo(() => {
    write_file("records.json", demo_records.replace("replica lag", `\nTeam platform: normal`))
    expect output_of("standing", "2027-01-07T00:00:00Z").contains("Alert on \u{fffd}Team platform")
  })
}

test "stale counts are reported as missing data" with scenarios {
  with_demo(() => {
    output = output_of("standing", "2030-01-01T00:00:00Z")
    expect output.contains("checkout  caution    99.9%        0.0      0     -             0/48\n")
    expect output.contains("- have counts for 90% of its window's hours\n")
    expect output.contains("- have a count for the latest hour\n")
  })
}

test "rows of zeros don't lift a freeze" with scenarios {
  with_empty_disk(() => {
    write_inputs(
      [service_json("web")],
      [count("web", 0, 900, 100)] + traffic("web", 1, 24, good: 0) + [count("web", 24, 1, 0)],
    )
    expect output_of("standing", "2027-01-02T01:00:00Z") == """
      Standings at 2027-01-02T01:00:00Z

      team  service  standing  target  allowance  spent  used  hours with data
      shop  web      frozen       99%        0.0      0  0.0%             1/24

      Team shop: frozen until 2027-01-02T22:00:00Z at the earliest
        web froze at 2027-01-01T01:00:00Z. It has to:
          - have counts for 90% of its window's hours
          It could thaw at 2027-01-02T22:00:00Z, with no more failures and 1 good request an hour.

      """
  })
}

test "a task that's optional, done by then or opened with the counts is accepted" with scenarios {
  with_empty_disk(() => {
    tasks = `
      "tasks": [
        {"id": "T-1", "service": "web", "title": "Mend it", "opened_at": "2027-01-01T00:00:00Z"},
        {"id": "T-2", "service": "web", "title": "Mend it", "opened_at": "2026-12-31T19:00:00Z",
          "done_at": "2027-01-01T00:00:00Z"},
        {"id": "T-3", "service": "web", "title": "Mend it", "opened_at": "2026-12-31T19:00:00Z",
          "required": false},
        {"id": "T-4", "service": "api", "title": "Mend it", "opened_at": "2027-01-01T00:30:00Z"}
      ]
      `
    counts = traffic("web", 0, 2, good: 1000) + [count("web", 2, 1000, 1), count("api", 2, 500, 0)]
    write_inputs([service_json("web"), service_json("api")], counts, tasks)
    expect output_of("standing", "2027-01-01T03:00:00Z") == """
      Standings at 2027-01-01T03:00:00Z

      team  service  standing  target  allowance  spent  used  hours with data
      shop  api      normal       99%        5.0      0  0.0%              1/1
      shop  web      normal       99%       30.0      1  3.4%              3/3

      Team shop: normal

      """
  })
}

test "standing says how many hours of an incident have no data" with scenarios {
  with_empty_disk(() => {
    lists = `
      "incidents": [
        {"id": "INC-9", "service": "web",
          "from": "2027-01-01T01:00:00Z", "until": "2027-01-01T04:00:00Z"},
        {"id": "INC-10", "service": "web",
          "from": "2027-01-01T10:00:00Z", "until": "2027-01-01T13:00:00Z"},
        {"id": "INC-11", "service": "web",
          "from": "2027-01-01T20:00:00Z", "until": "2027-01-01T21:00:00Z"},
        {"id": "INC-8", "service": "web",
          "from": "2027-01-01T00:00:00Z", "until": "2027-01-01T02:00:00Z"}
      ],
      "exemptions": [{"id": "EX-1", "service": "web", "reason": "Planned move",
        "from": "2027-01-01T10:00:00Z", "until": "2027-01-01T13:00:00Z",
        "granted_at": "2027-01-01T00:00:00Z"}]
      `
    counts = traffic("web", 0, 1, good: 1000)
      + traffic("web", 3, 10, good: 1000)
      + traffic("web", 11, 12, good: 0)
      + traffic("web", 12, 26, good: 1000)
    write_inputs([service_json("web")], counts, lists)
    expect output_of("standing", "2027-01-02T02:00:00Z") == """
      Standings at 2027-01-02T02:00:00Z

      team  service  standing  target  allowance  spent  used  hours with data
      shop  web      caution      99%      210.0      0  0.0%            21/24

      Team shop: caution
        web has no data for 2 hours of INC-10.
        web has no data for 1 hour of INC-9.

      """
  })
}

test "standing names each incident that's still open, under its own team" with scenarios {
  with_empty_disk(() => {
    incidents = `
      "incidents": [
        {"id": "INC-1", "service": "web", "from": "2027-01-01T01:00:00Z",
          "findings": [{"at_fault": "db", "found_at": "2027-01-01T01:30:00Z"}]},
        {"id": "INC-2", "service": "api",
          "from": "2027-01-01T03:00:00Z", "until": "2027-01-01T09:00:00Z"},
        {"id": "INC-3", "service": "api",
          "from": "2027-01-01T02:00:00Z", "until": "2027-01-01T04:00:00Z"},
        {"id": "INC-4", "service": "db", "from": "2027-01-01T04:00:00Z"},
        {"id": "INC-5", "service": "db", "from": "2027-01-01T05:00:00Z"}
      ]
      `
    services = [service_json("web"), service_json("api"), service_json("db", "platform")]
    counts = traffic("api", 0, 4, good: 1000)
      + traffic("db", 0, 4, good: 1000)
      + [count("web", 0, 1000, 0), count("web", 1, 900, 100), count("web", 3, 1000, 0)]
    write_inputs(services, counts, incidents)
    expect output_of("standing", "2027-01-01T04:30:00Z") == """
      Standings at 2027-01-01T04:00:00Z

      team      service  standing  target  allowance  spent    used  hours with data
      platform  db       frozen       99%       41.0    100  244.0%              4/4
      shop      api      normal       99%       40.0      0    0.0%              4/4
      shop      web      caution      99%       29.0      0    0.0%              3/4

      Team platform: frozen until 2027-01-01T20:00:00Z at the earliest
        db froze at 2027-01-01T02:00:00Z. It has to:
          - bring its spending below 50% of its allowance
          It could thaw at 2027-01-01T20:00:00Z, with no more failures and 1,000 good requests an hour.
        db has had INC-4 open since 2027-01-01T04:00:00Z.
      Team shop: caution
        api has had INC-2 open since 2027-01-01T03:00:00Z.
        web has no data for 1 hour of INC-1.
        web has had INC-1 open since 2027-01-01T01:00:00Z.

      """
  })
}

test "standing leaves out a retired service, and a team with no other" with scenarios {
  with_empty_disk(() => {
    write_retirements(2)
    expect output_of("standing", "2027-01-01T01:59:00Z") == """
      Standings at 2027-01-01T01:00:00Z

      team  service  standing  target  allowance  spent  used  hours with data
      shop  old      normal       99%       10.0      0  0.0%              1/1
      shop  web      normal       99%       10.0      0  0.0%              1/1

      Team shop: normal

      """
    expect output_of("standing", "2027-01-01T02:00:00Z") == """
      Standings at 2027-01-01T02:00:00Z

      team  service  standing  target  allowance  spent  used  hours with data
      shop  web      normal       99%       20.0      0  0.0%              2/2

      Team shop: normal

      """
  })
}

test "a service that's retired while frozen keeps its way out and its warnings" with scenarios {
  with_empty_disk(() => {
    lists = `
      "incidents": [
        {"id": "INC-1", "service": "old",
          "from": "2027-01-01T01:00:00Z", "until": "2027-01-01T03:00:00Z", "findings": []},
        {"id": "INC-2", "service": "fax", "from": "2027-01-01T01:00:00Z", "findings": []}
      ],
      "tasks": [
        {"id": "T-2", "service": "old", "title": "Write the postmortem",
          "opened_at": "2027-01-01T01:30:00Z", "incident": "INC-1"},
        {"id": "T-1", "service": "old", "title": "Drain the queue",
          "opened_at": "2027-01-01T02:30:00Z"},
        {"id": "T-3", "service": "old", "title": "Tell the users",
          "opened_at": "2027-01-01T02:00:00Z", "required": false}
      ]
      `
    services = [
      service_json("web"),
      service_json("old", retired_at: 2),
      service_json("fax", "office", retired_at: 1),
    ]
    counts = traffic("web", 0, 3, good: 1000)
      + [count("old", 0, 1000, 0), count("old", 1, 900, 100), count("fax", 0, 1000, 0)]
    write_inputs(services, counts, lists)
    expect output_of("standing", "2027-01-01T03:00:00Z") == """
      Standings at 2027-01-01T03:00:00Z

      team  service  standing  target  allowance  spent    used  hours with data
      shop  old      frozen       99%       20.0    100  500.0%              2/3
      shop  web      normal       99%       30.0      0    0.0%              3/3

      Team shop: frozen until 2027-01-01T22:00:00Z at the earliest
        old froze at 2027-01-01T02:00:00Z. It has to:
          - bring its spending below 50% of its allowance
          - have counts for 90% of its window's hours, from its first count on
          - have a count for the latest hour
          - finish T-2 (from INC-1): Write the postmortem
          - finish T-1: Drain the queue
          It could thaw at 2027-01-01T22:00:00Z, with no more failures and 1,000 good requests an hour.
          It was frozen when it was retired, so it stays until it thaws.
        old has no data for 1 hour of INC-1.
      Teams with no service left:
        fax has no data for 2 hours of INC-2.
        fax has had INC-2 open since 2027-01-01T01:00:00Z.

      """
  })
}
