// Runs `releases` through the real main, on a simulated machine.
import server/scenarios
import ../helpers { count, traffic }
import ../main { output_of, service_json, with_empty_disk, write_inputs, write_retirements }

test "releases lists each verdict in turn, up to the exact time" with scenarios {
  with_empty_disk(() => {
    lists = `
      "tasks": [{"id": "T-1", "service": "web", "title": "Mend it",
        "opened_at": "2027-01-01T02:10:00Z", "done_at": "2027-01-01T03:30:00Z"}],
      "waivers": [
        {"id": "W-2", "team": "shop", "reason": "Agreed launch",
          "granted_at": "2027-01-01T01:00:00Z", "expires_at": "2027-01-01T05:00:00Z"},
        {"id": "W-10", "team": "shop", "reason": "Agreed launch",
          "granted_at": "2027-01-01T01:00:00Z", "expires_at": "2027-01-01T05:00:00Z"},
        {"id": "W-3", "team": "shop", "reason": "Agreed launch",
          "granted_at": "2027-01-01T04:10:00Z", "expires_at": "2027-01-01T04:20:00Z"}
      ],
      "releases": [
        {"id": "R-9", "service": "web", "shipped_at": "2027-01-01T04:00:00Z"},
        {"id": "R-10", "service": "web", "shipped_at": "2027-01-01T04:00:00Z"},
        {"id": "R-1", "service": "web", "shipped_at": "2027-01-01T01:59:00Z", "emergency": true},
        {"id": "R-2", "service": "web", "shipped_at": "2027-01-01T02:00:00Z", "emergency": true,
          "task": "T-1"},
        {"id": "R-3", "service": "web", "shipped_at": "2027-01-01T02:10:00Z", "task": "T-1"},
        {"id": "R-4", "service": "web", "shipped_at": "2027-01-01T03:30:00Z", "task": "T-1"},
        {"id": "R-11", "service": "web", "shipped_at": "2027-01-01T04:20:00Z"},
        {"id": "R-12", "service": "web", "shipped_at": "2027-01-01T04:21:00Z"}
      ]
      `
    counts =
      [count("web", 0, 1000, 0), count("web", 1, 900, 100)] + traffic("web", 2, 4, good: 1000)
    write_inputs([service_json("web")], counts, lists)
    expect output_of("releases", "2027-01-01T04:20:00Z") == """
      release,service,shipped_at,standing,verdict,by
      R-1,web,2027-01-01T01:59:00Z,normal,clear,
      R-2,web,2027-01-01T02:00:00Z,frozen,emergency,
      R-3,web,2027-01-01T02:10:00Z,frozen,fix,T-1
      R-4,web,2027-01-01T03:30:00Z,frozen,fix,T-1
      R-10,web,2027-01-01T04:00:00Z,frozen,waived,W-10
      R-9,web,2027-01-01T04:00:00Z,frozen,waived,W-2
      R-11,web,2027-01-01T04:20:00Z,frozen,breach,

      """
  })
}

test "releases take their turns to the microsecond, in any time zone" with scenarios {
  with_empty_disk(() => {
    lists = `
      "tasks": [{"id": "T-1", "service": "web", "title": "Mend it",
        "opened_at": "2027-01-01T01:00:00Z", "done_at": "2027-01-01T01:30:00Z"}],
      "waivers": [{"id": "W-1", "team": "shop", "reason": "Agreed launch",
        "granted_at": "2027-01-01T01:00:00Z", "expires_at": "2027-01-01T09:00:00Z"}],
      "releases": [
        {"id": "R-1", "service": "web", "shipped_at": "2027-01-01T01:30:00.5Z", "task": "T-1"},
        {"id": "R-2", "service": "web", "shipped_at": "2027-01-01T01:30:00.000001Z", "task": "T-1"},
        {"id": "R-3", "service": "web", "shipped_at": "2027-01-01T07:00:00+05:30", "task": "T-1"}
      ]
      `
    counts = [count("web", 0, 900, 100), count("web", 1, 1000, 0)]
    write_inputs([service_json("web")], counts, lists)
    expect output_of("releases", "2027-01-01T02:00:00Z") == """
      release,service,shipped_at,standing,verdict,by
      R-3,web,2027-01-01T01:30:00Z,frozen,fix,T-1
      R-2,web,2027-01-01T01:30:00.000001Z,frozen,waived,W-1
      R-1,web,2027-01-01T01:30:00.500Z,frozen,breach,

      """
  })
}

test "a later finding neither excuses a breach nor makes one" with scenarios {
  with_empty_disk(() => {
    lists = `
      "incidents": [{"id": "INC-1", "service": "web",
        "from": "2027-01-01T00:00:00Z", "until": "2027-01-01T01:00:00Z",
        "findings": [{"at_fault": "db", "found_at": "2027-01-01T02:10:00Z"}]}],
      "releases": [
        {"id": "R-1", "service": "web", "shipped_at": "2027-01-01T02:30:00Z"},
        {"id": "R-2", "service": "db", "shipped_at": "2027-01-01T02:30:00Z"},
        {"id": "R-3", "service": "web", "shipped_at": "2027-01-01T03:00:00Z"},
        {"id": "R-4", "service": "db", "shipped_at": "2027-01-01T03:00:00Z"}
      ]
      `
    counts = [count("web", 0, 900, 100)]
      + traffic("web", 1, 4, good: 1000)
      + traffic("db", 0, 4, good: 1000)
    write_inputs([service_json("web"), service_json("db", "platform")], counts, lists)
    expect output_of("releases", "2027-01-01T04:00:00Z") == """
      release,service,shipped_at,standing,verdict,by
      R-1,web,2027-01-01T02:30:00Z,frozen,breach,
      R-2,db,2027-01-01T02:30:00Z,normal,clear,
      R-3,web,2027-01-01T03:00:00Z,normal,clear,
      R-4,db,2027-01-01T03:00:00Z,frozen,breach,

      """
  })
}

test "a retired service counts for its team's earlier releases only" with scenarios {
  with_empty_disk(() => {
    releases = `
      "releases": [
        {"id": "R-1", "service": "old", "shipped_at": "2027-01-01T02:59:59Z"},
        {"id": "R-2", "service": "web", "shipped_at": "2027-01-01T02:59:59Z"},
        {"id": "R-3", "service": "web", "shipped_at": "2027-01-01T03:00:00Z"}
      ]
      `
    write_retirements(3, more: releases)
    expect output_of("releases", "2027-01-01T04:00:00Z") == """
      release,service,shipped_at,standing,verdict,by
      R-1,old,2027-01-01T02:59:59Z,caution,clear,
      R-2,web,2027-01-01T02:59:59Z,caution,clear,
      R-3,web,2027-01-01T03:00:00Z,normal,clear,

      """
  })
}
