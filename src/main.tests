// These tests run the real main on a simulated machine.
import server/scenarios { CommandResult, run_command, write_file }
import ./helpers { count, hour, traffic }
import ./records { Count, format_time }

const demo_records: [u8] = embed "../demo/records.json"
const demo_counts: [u8] = embed "../demo/counts.csv"

fn with_empty_disk(scene: fn()) { scenarios.run(main, autostart: false, scene) }

// The disk starts with the demo's records.json and counts.csv.
fn with_demo(scene: fn()) {
  files: [(Str, [u8])] = [("records.json", demo_records), ("counts.csv", demo_counts)]
  scenarios.run(main, autostart: false, files: files, scene)
}

// What a command that succeeds prints, for records.json and counts.csv.
fn output_of(command: Str, at: Str) -> Text {
  result = run_command("{command} records.json counts.csv --at {at}")
  expect result.exit_code == 0 and result.stderr == ""
  result.stdout
}

fn ask_gate(options: Str) -> CommandResult { run_command("gate records.json counts.csv {options}") }

// The gate is asked about `service`.
fn every_command(service: Str) -> List<Text> {
  ["standing", "history", "charges", "releases", "gate --service {service}"]
}

fn refusal(exit_code: u8, message: Str) -> CommandResult {
  CommandResult { exit_code, stderr: "error-budget: {message}\n" }
}

fn given_twice(option: Str) -> CommandResult { refusal(2, "{option} was given twice (see --help)") }

fn let_through(stdout: Str) -> CommandResult { CommandResult { exit_code: 0, stdout } }

// Its window is one day, and by default it may fail one request in a hundred.
fn service_json(
  name: Str,
  team: Str = "shop",
  retired_at: Int? = none,
  target: Str = "99",
  stale_after: Int? = none,
) -> Text {
  var policy: List<Text> = [`"target": ` + target, `"window_days": 1`]
  if stale_after is some(hours) { policy.push(`"stale_after": ` + "{hours}") }

  var fields: List<Text> = [text_field("name", name), text_field("team", team)]
  if retired_at is some(at) { fields.push(text_field("retired_at", format_time(hour(at)))) }
  fields.push(`"policy": ` + object(policy))
  object(fields)
}

fn text_field(name: Str, value: Str) -> Text { "\"{name}\": \"{value}\"" }

fn object(fields: [Text]) -> Text { "\{{fields.join(", ")}}" }

// Writes both files. `more` is the JSON of the records' other lists.
fn write_inputs(services: [Text], counts: [Count], more: Str = "") {
  lists: Text = if more.is_empty() { "" } else { ", {more}" }
  write_file("records.json", "\{\"services\": [{services.join(", ")}]{lists}}")
  rows = counts.map(each => "{each.service},{format_time(each.hour)},{each.good},{each.bad}\n")
  write_file("counts.csv", "service,hour,good,bad\n{rows.join("")}")
}

// shop keeps web, and retires old, which is in caution from hour 2. office retires fax at hour 1.
fn write_retirements(old_retired_at: Int, later_counts: [Count] = [], more: Str = "") {
  services = [
    service_json("web"),
    service_json("old", retired_at: old_retired_at),
    service_json("fax", "office", retired_at: 1),
  ]
  counts = traffic("web", 0, 3, good: 1000)
    + [count("old", 0, 1000, 0), count("old", 1, 984, 16), count("fax", 0, 999, 1)]
  write_inputs(services, counts + later_counts, more)
}

test "standing shows each budget, and the way out of a freeze" with scenarios {
  with_demo(() => {
    expect output_of("standing", "2027-01-07T00:59:00Z") == """
      Standings at 2027-01-07T00:00:00Z

      team       service   standing  target  allowance  spent    used  hours with data
      discovery  search    caution    99.5%      672.5    600   89.3%            46/48
      platform   database  frozen    99.95%      480.3    730  152.0%            48/48
      shop       checkout  normal     99.9%      383.2      0    0.0%            48/48

      Team discovery: caution
      Team platform: frozen until 2027-01-07T16:00:00Z at the earliest
        database froze at 2027-01-06T10:00:00Z. It has to:
          - bring its spending below 50% of its allowance
          - finish T-2 (from INC-1): Alert on replica lag
          It could thaw at 2027-01-07T16:00:00Z, with no more failures and 25,000 good requests an hour.
      Team shop: normal

      """
  })
}

test "history shows the freeze moving, and checkout waiting for its postmortem" with scenarios {
  with_demo(() => {
    expect output_of("history", "2027-01-07T00:00:00Z") == """
      time                  service   standing  allowance  spent    used  hours with data
      2027-01-04T01:00:00Z  checkout  normal          6.0      0    0.0%              1/1
      2027-01-04T01:00:00Z  database  normal          7.5      0    0.0%              1/1
      2027-01-04T01:00:00Z  search    normal         11.2      0    0.0%              1/1
      2027-01-05T15:00:00Z  checkout  frozen        310.0    329  106.2%            39/39
      2027-01-06T10:00:00Z  database  frozen        480.3    742  154.5%            48/48
      2027-01-06T10:00:00Z  search    caution       710.0    600   84.6%            48/48
      2027-01-06T13:00:00Z  checkout  normal        383.2      9    2.4%            48/48

      """
  })
}

test "charges names one payer for each hour's failures" with scenarios {
  with_demo(() => {
    expect output_of("charges", "2027-01-07T00:00:00Z") == """
      service,hour,failed,budget,exemption,incident
      checkout,2027-01-04T20:00:00Z,9,checkout,,
      checkout,2027-01-05T14:00:00Z,320,database,,INC-1
      checkout,2027-01-05T15:00:00Z,410,database,,INC-1
      database,2027-01-04T10:00:00Z,12,database,,
      search,2027-01-05T02:00:00Z,2000,,EX-1,
      search,2027-01-06T09:00:00Z,600,search,,

      """

    // The finding of 09:40 takes effect at 10:00, as it does for the standings.
    expect output_of("charges", "2027-01-06T09:50:00Z").contains(",320,checkout,,\n")
  })
}

test "stale counts are reported as missing data" with scenarios {
  with_demo(() => {
    output = output_of("standing", "2030-01-01T00:00:00Z")
    expect output.contains("checkout  caution    99.9%        0.0      0     -             0/48\n")
    expect output.contains("- have counts for 90% of its window's hours\n")
    expect output.contains("- have a count for the latest hour\n")
  })
}

test "without --at, the report is for the clock's time" with scenarios {
  with_demo(() => {
    now = format_time(Clock.now().round_down(1h))
    expect run_command("standing records.json counts.csv").stdout == output_of("standing", now)
  })
}

test "a title can't forge a line of the report" with scenarios {
  with_demo(() => {
    write_file("records.json", demo_records.replace("replica lag", `\nTeam platform: normal`))
    expect output_of("standing", "2027-01-07T00:00:00Z").contains("Alert on \u{fffd}Team platform")
  })
}

test "invalid input exits with 1, and prints no report" with scenarios {
  with_demo(() => {
    expect run_command("standing counts.csv counts.csv")
      == refusal(1, "counts.csv: must be JSON, but has a syntax error at byte 0")

    write_file("counts.csv", "service,hour,good,bad\nsearch,2027-01-04T00:00:00Z,5,-1\n")
    expect run_command("standing records.json counts.csv")
      == refusal(1, "counts.csv: bad: must be at least 0, on line 2")

    write_file("counts.csv", "service,hour,good,bad\nserach,2027-01-04T00:00:00Z,5,1\n")
    expect run_command("standing records.json counts.csv")
      == refusal(1, "service serach is named, but isn't in the records")
  })
}

test "a missing file or a wrong option exits with 2" with scenarios {
  with_demo(() => {
    expect run_command("standing none counts.csv") == refusal(2, "none: no such file or folder")
    expect run_command("standing records.json counts.csv --at soon").exit_code == 2
  })
}

test "a time that can't be replayed or printed is refused" with scenarios {
  with_demo(() => {
    hour = each("+020237-04-25T10:00:00Z", "-000005-01-01T00:00:00Z", "0000-01-01T00:00:00+05:00")
    write_file("counts.csv", "service,hour,good,bad\nsearch,{hour},1,5\n")
    expect run_command("history records.json counts.csv")
      == refusal(1, "counts.csv: hour: must be in the years 0 to 9999, in UTC, on line 2")
  })
}

test "a stray space can't hide a team's freeze" with scenarios {
  with_demo(() => {
    write_file("records.json", demo_records.replace(`"platform"`, `"shop "`))
    expect run_command("standing records.json counts.csv --at 2027-01-07T00:00:00Z")
      == refusal(1, "services checkout and database spell one team's name in different ways")
  })
}

test "rows of zeros don't lift a freeze" with scenarios {
  with_empty_disk(() => {
    write_inputs(
      [service_json("web")],
      [count("web", 0, 900, 100)] + traffic("web", 1, 24, good: 0) + [count("web", 24, 1, 0)],
    )
    expect output_of("standing", "2027-01-02T01:00:00Z") == """
      Standings at 2027-01-02T01:00:00Z

      team  service  standing  target  allowance  spent  used  hours with data
      shop  web      frozen       99%        0.0      0  0.0%             1/24

      Team shop: frozen until 2027-01-02T22:00:00Z at the earliest
        web froze at 2027-01-01T01:00:00Z. It has to:
          - have counts for 90% of its window's hours
          It could thaw at 2027-01-02T22:00:00Z, with no more failures and 1 good request an hour.

      """
  })
}

test "a row of zeros isn't a service's first count" with scenarios {
  with_empty_disk(() => {
    counts = traffic("web", 0, 2, good: 0)
      + [count("web", 2, 1000, 0), count("web", 3, 0, 0), count("web", 4, 1000, 0)]
    write_inputs([service_json("web")], counts)
    expect output_of("history", "2027-01-01T05:00:00Z") == """
      time                  service  standing  allowance  spent  used  hours with data
      2027-01-01T03:00:00Z  web      normal         10.0      0  0.0%              1/1
      2027-01-01T04:00:00Z  web      caution        10.0      0  0.0%              1/2

      """
  })
}

test "a row of zeros is checked like any other" with scenarios {
  with_empty_disk(() => {
    write_inputs([service_json("web")], [count("web", 0, each(1000, 0), 0), count("web", 0, 0, 0)])
    expect run_command("standing records.json counts.csv --at 2027-01-01T01:00:00Z")
      == refusal(1, "web has two counts for 2027-01-01T00:00:00Z")

    write_inputs([service_json("web")], [count("wbe", 0, 0, 0)])
    expect run_command("standing records.json counts.csv")
      == refusal(1, "service wbe is named, but isn't in the records")
  })
}

test "counts that begin while a required task is open are refused" with scenarios {
  with_empty_disk(() => {
    tasks = `
      "tasks": [{"id": "T-1", "service": "web", "title": "Write the postmortem",
        "opened_at": "2027-01-01T01:30:00Z", "done_at": "2027-01-01T02:30:00Z"}]
      `
    counts = traffic("web", 0, 2, good: 0) + [count("web", 2, 1000, 1), count("web", 3, 1000, 0)]
    write_inputs([service_json("web")], counts, tasks)

    command = each(every_command("web"))
    at = each("2026-01-01T00:00:00Z", "2027-01-01T04:00:00Z")
    expect run_command("{command} records.json counts.csv --at {at}") == refusal(
      1,
      "the counts begin at 2027-01-01T02:00:00Z, when required task T-1 was already open",
    )
  })
}

test "a task that's optional, done by then or opened with the counts is accepted" with scenarios {
  with_empty_disk(() => {
    tasks = `
      "tasks": [
        {"id": "T-1", "service": "web", "title": "Mend it", "opened_at": "2027-01-01T00:00:00Z"},
        {"id": "T-2", "service": "web", "title": "Mend it", "opened_at": "2026-12-31T19:00:00Z",
          "done_at": "2027-01-01T00:00:00Z"},
        {"id": "T-3", "service": "web", "title": "Mend it", "opened_at": "2026-12-31T19:00:00Z",
          "required": false},
        {"id": "T-4", "service": "api", "title": "Mend it", "opened_at": "2027-01-01T00:30:00Z"}
      ]
      `
    counts = traffic("web", 0, 2, good: 1000) + [count("web", 2, 1000, 1), count("api", 2, 500, 0)]
    write_inputs([service_json("web"), service_json("api")], counts, tasks)
    expect output_of("standing", "2027-01-01T03:00:00Z") == """
      Standings at 2027-01-01T03:00:00Z

      team  service  standing  target  allowance  spent  used  hours with data
      shop  api      normal       99%        5.0      0  0.0%              1/1
      shop  web      normal       99%       30.0      1  3.4%              3/3

      Team shop: normal

      """
  })
}

test "standing says how many hours of an incident have no data" with scenarios {
  with_empty_disk(() => {
    lists = `
      "incidents": [
        {"id": "INC-9", "service": "web",
          "from": "2027-01-01T01:00:00Z", "until": "2027-01-01T04:00:00Z"},
        {"id": "INC-10", "service": "web",
          "from": "2027-01-01T10:00:00Z", "until": "2027-01-01T13:00:00Z"},
        {"id": "INC-11", "service": "web",
          "from": "2027-01-01T20:00:00Z", "until": "2027-01-01T21:00:00Z"},
        {"id": "INC-8", "service": "web",
          "from": "2027-01-01T00:00:00Z", "until": "2027-01-01T02:00:00Z"}
      ],
      "exemptions": [{"id": "EX-1", "service": "web", "reason": "Planned move",
        "from": "2027-01-01T10:00:00Z", "until": "2027-01-01T13:00:00Z",
        "granted_at": "2027-01-01T00:00:00Z"}]
      `
    counts = traffic("web", 0, 1, good: 1000)
      + traffic("web", 3, 10, good: 1000)
      + traffic("web", 11, 12, good: 0)
      + traffic("web", 12, 26, good: 1000)
    write_inputs([service_json("web")], counts, lists)
    expect output_of("standing", "2027-01-02T02:00:00Z") == """
      Standings at 2027-01-02T02:00:00Z

      team  service  standing  target  allowance  spent  used  hours with data
      shop  web      caution      99%      210.0      0  0.0%            21/24

      Team shop: caution
        web has no data for 2 hours of INC-10.
        web has no data for 1 hour of INC-9.

      """
  })
}

test "standing names each incident that's still open, under its own team" with scenarios {
  with_empty_disk(() => {
    incidents = `
      "incidents": [
        {"id": "INC-1", "service": "web", "from": "2027-01-01T01:00:00Z",
          "findings": [{"at_fault": "db", "found_at": "2027-01-01T01:30:00Z"}]},
        {"id": "INC-2", "service": "api",
          "from": "2027-01-01T03:00:00Z", "until": "2027-01-01T09:00:00Z"},
        {"id": "INC-3", "service": "api",
          "from": "2027-01-01T02:00:00Z", "until": "2027-01-01T04:00:00Z"},
        {"id": "INC-4", "service": "db", "from": "2027-01-01T04:00:00Z"},
        {"id": "INC-5", "service": "db", "from": "2027-01-01T05:00:00Z"}
      ]
      `
    services = [service_json("web"), service_json("api"), service_json("db", "platform")]
    counts = traffic("api", 0, 4, good: 1000)
      + traffic("db", 0, 4, good: 1000)
      + [count("web", 0, 1000, 0), count("web", 1, 900, 100), count("web", 3, 1000, 0)]
    write_inputs(services, counts, incidents)
    expect output_of("standing", "2027-01-01T04:30:00Z") == """
      Standings at 2027-01-01T04:00:00Z

      team      service  standing  target  allowance  spent    used  hours with data
      platform  db       frozen       99%       41.0    100  244.0%              4/4
      shop      api      normal       99%       40.0      0    0.0%              4/4
      shop      web      caution      99%       29.0      0    0.0%              3/4

      Team platform: frozen until 2027-01-01T20:00:00Z at the earliest
        db froze at 2027-01-01T02:00:00Z. It has to:
          - bring its spending below 50% of its allowance
          It could thaw at 2027-01-01T20:00:00Z, with no more failures and 1,000 good requests an hour.
        db has had INC-4 open since 2027-01-01T04:00:00Z.
      Team shop: caution
        api has had INC-2 open since 2027-01-01T03:00:00Z.
        web has no data for 1 hour of INC-1.
        web has had INC-1 open since 2027-01-01T01:00:00Z.

      """
  })
}

test "every command refuses a waiver for an unknown team" with scenarios {
  with_empty_disk(() => {
    waivers = `
      "waivers": [{"id": "W-1", "team": "shopping", "reason": "Agreed launch",
        "granted_at": "2027-01-01T00:00:00Z", "expires_at": "2027-01-01T12:00:00Z"}]
      `
    write_inputs([service_json("web")], [count("web", 0, 1000, 0)], waivers)

    command = each(every_command("web"))
    expect run_command("{command} records.json counts.csv --at 2027-01-01T01:00:00Z")
      == refusal(1, "team shopping is named, but isn't in the records")
  })
}

test "releases lists each verdict in turn, up to the exact time" with scenarios {
  with_empty_disk(() => {
    lists = `
      "tasks": [{"id": "T-1", "service": "web", "title": "Mend it",
        "opened_at": "2027-01-01T02:10:00Z", "done_at": "2027-01-01T03:30:00Z"}],
      "waivers": [
        {"id": "W-2", "team": "shop", "reason": "Agreed launch",
          "granted_at": "2027-01-01T01:00:00Z", "expires_at": "2027-01-01T05:00:00Z"},
        {"id": "W-10", "team": "shop", "reason": "Agreed launch",
          "granted_at": "2027-01-01T01:00:00Z", "expires_at": "2027-01-01T05:00:00Z"},
        {"id": "W-3", "team": "shop", "reason": "Agreed launch",
          "granted_at": "2027-01-01T04:10:00Z", "expires_at": "2027-01-01T04:20:00Z"}
      ],
      "releases": [
        {"id": "R-9", "service": "web", "shipped_at": "2027-01-01T04:00:00Z"},
        {"id": "R-10", "service": "web", "shipped_at": "2027-01-01T04:00:00Z"},
        {"id": "R-1", "service": "web", "shipped_at": "2027-01-01T01:59:00Z", "emergency": true},
        {"id": "R-2", "service": "web", "shipped_at": "2027-01-01T02:00:00Z", "emergency": true,
          "task": "T-1"},
        {"id": "R-3", "service": "web", "shipped_at": "2027-01-01T02:10:00Z", "task": "T-1"},
        {"id": "R-4", "service": "web", "shipped_at": "2027-01-01T03:30:00Z", "task": "T-1"},
        {"id": "R-11", "service": "web", "shipped_at": "2027-01-01T04:20:00Z"},
        {"id": "R-12", "service": "web", "shipped_at": "2027-01-01T04:21:00Z"}
      ]
      `
    counts =
      [count("web", 0, 1000, 0), count("web", 1, 900, 100)] + traffic("web", 2, 4, good: 1000)
    write_inputs([service_json("web")], counts, lists)
    expect output_of("releases", "2027-01-01T04:20:00Z") == """
      release,service,shipped_at,standing,verdict,by
      R-1,web,2027-01-01T01:59:00Z,normal,clear,
      R-2,web,2027-01-01T02:00:00Z,frozen,emergency,
      R-3,web,2027-01-01T02:10:00Z,frozen,fix,T-1
      R-4,web,2027-01-01T03:30:00Z,frozen,fix,T-1
      R-10,web,2027-01-01T04:00:00Z,frozen,waived,W-10
      R-9,web,2027-01-01T04:00:00Z,frozen,waived,W-2
      R-11,web,2027-01-01T04:20:00Z,frozen,breach,

      """
  })
}

test "a later finding neither excuses a breach nor makes one" with scenarios {
  with_empty_disk(() => {
    lists = `
      "incidents": [{"id": "INC-1", "service": "web",
        "from": "2027-01-01T00:00:00Z", "until": "2027-01-01T01:00:00Z",
        "findings": [{"at_fault": "db", "found_at": "2027-01-01T02:10:00Z"}]}],
      "releases": [
        {"id": "R-1", "service": "web", "shipped_at": "2027-01-01T02:30:00Z"},
        {"id": "R-2", "service": "db", "shipped_at": "2027-01-01T02:30:00Z"},
        {"id": "R-3", "service": "web", "shipped_at": "2027-01-01T03:00:00Z"},
        {"id": "R-4", "service": "db", "shipped_at": "2027-01-01T03:00:00Z"}
      ]
      `
    counts = [count("web", 0, 900, 100)]
      + traffic("web", 1, 4, good: 1000)
      + traffic("db", 0, 4, good: 1000)
    write_inputs([service_json("web"), service_json("db", "platform")], counts, lists)
    expect output_of("releases", "2027-01-01T04:00:00Z") == """
      release,service,shipped_at,standing,verdict,by
      R-1,web,2027-01-01T02:30:00Z,frozen,breach,
      R-2,db,2027-01-01T02:30:00Z,normal,clear,
      R-3,web,2027-01-01T03:00:00Z,normal,clear,
      R-4,db,2027-01-01T03:00:00Z,frozen,breach,

      """
  })
}

test "neither caution nor another team's freeze holds a release" with scenarios {
  with_empty_disk(() => {
    counts = [count("web", 0, 992, 8), count("db", 0, 900, 100)] + traffic("db", 1, 3, good: 1000)
    write_inputs([service_json("web"), service_json("db", "platform")], counts)
    expect ask_gate("--service web --at 2027-01-01T03:59:00Z") == let_through("clear\n")
  })
}

test "a blocked release exits with 4, and gives every reason" with scenarios {
  with_empty_disk(() => {
    lists = `
      "tasks": [{"id": "T-1", "service": "db", "title": "Mend it",
        "opened_at": "2027-01-01T01:00:00Z"}],
      "waivers": [{"id": "W-1", "team": "platform", "reason": "Agreed launch",
        "granted_at": "2027-01-01T00:00:00Z", "expires_at": "2027-01-01T12:00:00Z"}]
      `
    services = [
      service_json("web"),
      service_json("cart"),
      service_json("api"),
      service_json("db", "platform"),
    ]
    counts = traffic("web", 0, 1, good: 1000)
      + traffic("web", 1, 4, good: 0)
      + [count("cart", 0, 980, 20), count("cart", 3, 960, 40)]
      + traffic("cart", 1, 3, good: 1000)
      + [count("api", 0, 900, 100)]
      + traffic("api", 1, 4, good: 1000)
      + traffic("db", 0, 4, good: 1000)
    write_inputs(services, counts, lists)
    stdout = """
      blocked
        api is frozen until 2027-01-01T21:00:00Z at the earliest.
        cart is frozen until 2027-01-01T13:00:00Z at the earliest.
        web has no recent data.

      """
    expect ask_gate("--service web --task T-1 --at 2027-01-01T04:00:00Z")
      == CommandResult { exit_code: 4, stdout }
  })
}

test "a fix needn't wait for the hour, and comes before a waiver" with scenarios {
  with_empty_disk(() => {
    lists = `
      "tasks": [{"id": "T-1", "service": "api", "title": "Mend it",
        "opened_at": "2027-01-01T02:20:00Z", "required": false}],
      "waivers": [{"id": "W-1", "team": "shop", "reason": "Agreed launch",
        "granted_at": "2027-01-01T00:00:00Z", "expires_at": "2027-01-01T12:00:00Z"}]
      `
    counts =
      traffic("web", 0, 2, good: 1000) + [count("api", 0, 900, 100), count("api", 1, 1000, 0)]
    write_inputs([service_json("web"), service_json("api")], counts, lists)
    expect ask_gate("--service web --task T-1 --at 2027-01-01T02:30:00Z")
      == let_through("fix T-1\n  api is frozen until 2027-01-01T21:00:00Z at the earliest.\n")
  })
}

test "a release that ships just as its task is done is a fix" with scenarios {
  with_empty_disk(() => {
    lists = `
      "tasks": [{"id": "T-1", "service": "web", "title": "Mend it",
        "opened_at": "2027-01-01T01:00:00Z", "done_at": "2027-01-01T02:30:00Z"}],
      "waivers": [{"id": "W-1", "team": "shop", "reason": "Agreed launch",
        "granted_at": "2027-01-01T01:00:00Z", "expires_at": "2027-01-01T09:00:00Z"}]
      `
    write_inputs(
      [service_json("web")],
      [count("web", 0, 900, 100), count("web", 1, 1000, 0)],
      lists,
    )

    hold = "  web is frozen until 2027-01-01T21:00:00Z at the earliest.\n"
    expect ask_gate("--service web --task T-1 --at 2027-01-01T02:30:00Z")
      == let_through("fix T-1\n{hold}")
    expect ask_gate("--service web --task T-1 --at 2027-01-01T02:30:00.000001Z")
      == let_through("waived W-1\n{hold}")
  })
}

test "the gate comes after the releases that are recorded by its time" with scenarios {
  with_empty_disk(() => {
    lists = `
      "waivers": [
        {"id": "W-1", "team": "shop", "reason": "Agreed launch",
          "granted_at": "2027-01-01T00:00:00Z", "expires_at": "2027-01-01T12:00:00Z"},
        {"id": "W-2", "team": "shop", "reason": "Agreed launch",
          "granted_at": "2027-01-01T01:00:00Z", "expires_at": "2027-01-01T06:00:00Z"}
      ],
      "releases": [
        {"id": "R-2", "service": "web", "shipped_at": "2027-01-01T02:16:00Z"},
        {"id": "R-1", "service": "web", "shipped_at": "2027-01-01T02:15:00Z"}
      ]
      `
    write_inputs([service_json("web")], [], lists)

    // It stores nothing, so asking again uses up no waiver.
    for _ in 0..2 {
      expect ask_gate("--service web --at 2027-01-01T02:15:00Z")
        == let_through("waived W-1\n  web has no recent data.\n")
    }
  })
}

test "an emergency is let through, and still told of the hold" with scenarios {
  with_empty_disk(() => {
    web = service_json("web", stale_after: 1)
    write_inputs([web], [count("web", 0, 1000, 0)])
    expect ask_gate("--service web --emergency --at 2027-01-01T02:00:00Z")
      == let_through("emergency\n  web has no recent data.\n")
  })
}

test "without --at, the gate goes by the clock, so old counts hold a release" with scenarios {
  with_demo(() => {
    expect ask_gate("--service checkout")
      == CommandResult { exit_code: 4, stdout: "blocked\n  checkout has no recent data.\n" }
  })
}

test "an unknown service or task is a wrong option, even if nothing is held" with scenarios {
  with_demo(() => {
    more = "--emergency --at 2027-01-07T00:00:00Z"
    expect ask_gate("--service shop {more}") == refusal(2, "service shop isn't in the records")
    expect ask_gate("--service checkout --task T-9 {more}")
      == refusal(2, "task T-9 isn't in the records")
    expect ask_gate(more).exit_code == 2
  })
}

test "every command refuses a release of a service that was retired" with scenarios {
  with_empty_disk(() => {
    releases = `"releases": [{"id": "R-7", "service": "old", "shipped_at": "2027-01-01T02:00:00Z"}]`
    write_retirements(2, more: releases)

    command = each(every_command("old"))
    at = each("2027-01-01T01:00:00Z", "2027-01-01T04:00:00Z")
    expect run_command("{command} records.json counts.csv --at {at}")
      == refusal(1, "release R-7 shipped when old was already retired")
  })
}

test "a retired service keeps its charges, and may have stray counts" with scenarios {
  with_empty_disk(() => {
    write_retirements(2, [count("old", 2, 5, 0)])
    expect output_of("charges", "2027-01-01T03:00:00Z") == """
      service,hour,failed,budget,exemption,incident
      fax,2027-01-01T00:00:00Z,1,fax,,
      old,2027-01-01T01:00:00Z,16,old,,

      """
  })
}

test "a service is a wrong option for the gate from the moment it's retired" with scenarios {
  with_empty_disk(() => {
    write_retirements(2)
    expect ask_gate("--service old --at 2027-01-01T01:59:59.999999Z") == let_through("clear\n")

    at = each("2027-01-01T02:00:00Z", "2028-01-01T00:00:00Z")
    expect ask_gate("--service old --at {at}{each("", " --emergency", " --task T-9")}")
      == refusal(2, "service old is retired")
  })
}

test "standing leaves out a retired service, and a team with no other" with scenarios {
  with_empty_disk(() => {
    write_retirements(2)
    expect output_of("standing", "2027-01-01T01:59:00Z") == """
      Standings at 2027-01-01T01:00:00Z

      team  service  standing  target  allowance  spent  used  hours with data
      shop  old      normal       99%       10.0      0  0.0%              1/1
      shop  web      normal       99%       10.0      0  0.0%              1/1

      Team shop: normal

      """
    expect output_of("standing", "2027-01-01T02:00:00Z") == """
      Standings at 2027-01-01T02:00:00Z

      team  service  standing  target  allowance  spent  used  hours with data
      shop  web      normal       99%       20.0      0  0.0%              2/2

      Team shop: normal

      """
  })
}

test "a retired service's history ends with its last hour" with scenarios {
  with_empty_disk(() => {
    write_retirements(2)
    expect output_of("history", "2027-01-01T03:00:00Z") == """
      time                  service  standing  allowance  spent   used  hours with data
      2027-01-01T01:00:00Z  fax      normal         10.0      1  10.0%              1/1
      2027-01-01T01:00:00Z  old      normal         10.0      0   0.0%              1/1
      2027-01-01T01:00:00Z  web      normal         10.0      0   0.0%              1/1
      2027-01-01T02:00:00Z  old      caution        20.0     16  80.0%              2/2

      """
  })
}

test "a retired service doesn't freeze its team as its window empties" with scenarios {
  with_empty_disk(() => {
    write_retirements(2, [count("web", 25, 1000, 0)])
    expect ask_gate("--service web --at 2027-01-02T02:00:00Z") == let_through("clear\n")
  })
}

test "a retired service counts for its team's earlier releases only" with scenarios {
  with_empty_disk(() => {
    releases = `
      "releases": [
        {"id": "R-1", "service": "old", "shipped_at": "2027-01-01T02:59:59Z"},
        {"id": "R-2", "service": "web", "shipped_at": "2027-01-01T02:59:59Z"},
        {"id": "R-3", "service": "web", "shipped_at": "2027-01-01T03:00:00Z"}
      ]
      `
    write_retirements(3, more: releases)
    expect output_of("releases", "2027-01-01T04:00:00Z") == """
      release,service,shipped_at,standing,verdict,by
      R-1,old,2027-01-01T02:59:59Z,caution,clear,
      R-2,web,2027-01-01T02:59:59Z,caution,clear,
      R-3,web,2027-01-01T03:00:00Z,normal,clear,

      """
  })
}

test "every command refuses blame for failures after the blamed service retired" with scenarios {
  with_empty_disk(() => {
    incidents = `
      "incidents": [{"id": "INC-1", "service": "web",
        "from": "2027-01-01T01:00:00Z", "until": "2027-01-01T03:00:00Z",
        "findings": [{"at_fault": "old", "found_at": "2027-01-01T03:00:00Z"},
          {"at_fault": "web", "found_at": "2027-01-01T04:00:00Z"}]}]
      `
    counts = traffic("web", 0, 2, good: 1000)
      + [count("web", 3, 1000, 0), count("web", 2, 0, 5000)]
      + traffic("old", 0, 2, good: 1000)
    write_inputs([service_json("web"), service_json("old", retired_at: 2)], counts, incidents)

    command = each(every_command("web"))
    at = each("2027-01-01T01:00:00Z", "2027-01-01T04:00:00Z")
    expect run_command("{command} records.json counts.csv --at {at}")
      == refusal(1, "incident INC-1 blames old for failures when it was already retired")
  })
}

test "a retired service may be blamed for earlier failures, and for its own" with scenarios {
  with_empty_disk(() => {
    incidents = `
      "incidents": [
        {"id": "INC-1", "service": "web", "from": "2027-01-01T01:00:00Z",
          "findings": [{"at_fault": "old", "found_at": "2027-01-01T03:00:00Z"}]},
        {"id": "INC-2", "service": "old",
          "from": "2027-01-01T02:00:00Z", "until": "2027-01-01T03:00:00Z",
          "findings": [{"at_fault": "old", "found_at": "2027-01-01T03:00:00Z"}]}
      ]
      `
    counts = [count("web", 0, 1000, 0), count("web", 1, 900, 100), count("old", 2, 0, 7)]
      + traffic("web", 2, 4, good: 1000)
      + traffic("old", 0, 2, good: 1000)
    services = [service_json("web"), service_json("old", retired_at: 2, target: "1.0001")]
    write_inputs(services, counts, incidents)
    expect output_of("charges", "2027-01-01T04:00:00Z") == """
      service,hour,failed,budget,exemption,incident
      old,2027-01-01T02:00:00Z,7,old,,INC-2
      web,2027-01-01T01:00:00Z,100,old,,INC-1

      """
  })
}

test "a target that's written as a fraction is refused" with scenarios {
  with_empty_disk(() => {
    web = service_json("web", target: each("0.999", "1"))
    write_inputs([web], [count("web", 0, 100, 900)])

    command = each("standing", "gate --service web")
    expect run_command("{command} records.json counts.csv --at 2027-01-01T01:00:00Z") == refusal(
      1,
      `records.json: "services[0].policy.target": must be above 1 and below 100. `
        + "It's a percentage, such as 99.9",
    )
  })
}

test "giving --service, --task or --at twice is a wrong option" with scenarios {
  with_demo(() => {
    (first, second) = ("2027-01-07T00:00:00Z", each("2027-01-05T00:00:00Z", "2027-01-07T00:00:00Z"))
    for command in every_command("database") {
      expect run_command("{command} --at {first} records.json counts.csv --at={second}")
        == given_twice("--at")
    }

    expect ask_gate("--service database --service checkout --at {first}")
      == given_twice("--service")
    expect ask_gate("--service database --task T-1 --task T-2 --at {first}")
      == given_twice("--task")
  })
}

test "an emergency is let through even if it's marked twice" with scenarios {
  with_demo(() => {
    expect ask_gate("--service database --emergency --emergency --at 2027-01-07T00:00:00Z")
      == let_through(
        "emergency\n  database is frozen until 2027-01-07T16:00:00Z at the earliest.\n"
      )
  })
}

test "the gate says which frozen services have no recent data, or are retired" with scenarios {
  with_empty_disk(() => {
    incidents = `
      "incidents": [{"id": "INC-1", "service": "web",
        "from": "2027-01-01T00:00:00Z", "until": "2027-01-01T01:00:00Z",
        "findings": [{"at_fault": "vendor", "found_at": "2027-01-01T01:00:00Z"}]}]
      `
    services = [
      service_json("web", stale_after: 1),
      service_json("old", retired_at: 2, stale_after: 2),
      service_json("fax", retired_at: 2),
      service_json("vendor"),
    ]
    counts = [count("web", 0, 999, 1)]
      + traffic("web", 1, 4, good: 1000)
      + [count("old", 0, 1000, 0), count("old", 1, 0, 500)]
      + [count("fax", 0, 1000, 0), count("fax", 1, 0, 500)]
    write_inputs(services, counts, incidents)
    stdout = """
      blocked
        fax is frozen until 2027-01-02T02:00:00Z at the earliest.
          It was frozen when it was retired, so it stays until it thaws.
        old is frozen until 2027-01-02T02:00:00Z at the earliest.
          It has no recent data, and can't thaw without counts.
          It was frozen when it was retired, so it stays until it thaws.
        vendor is frozen until 2027-01-02T01:00:00Z at the earliest.
          It has no recent data, and can't thaw without counts.

      """
    expect ask_gate("--service web --at 2027-01-01T04:30:00Z")
      == CommandResult { exit_code: 4, stdout }
  })
}

test "a release's own frozen service is told of its missing data in both ways" with scenarios {
  with_empty_disk(() => {
    counts = [count("web", 0, 900, 100), count("web", 3, 0, 0), count("web", 4, 1000, 0)]
    write_inputs([service_json("web")], counts)
    expect ask_gate("--service web --emergency --at 2027-01-01T04:30:00Z") == let_through("""
      emergency
        web is frozen until 2027-01-02T02:00:00Z at the earliest.
          It has no recent data, and can't thaw without counts.
        web has no recent data.

      """)
  })
}

test "a service that's retired while frozen keeps its way out and its warnings" with scenarios {
  with_empty_disk(() => {
    lists = `
      "incidents": [
        {"id": "INC-1", "service": "old",
          "from": "2027-01-01T01:00:00Z", "until": "2027-01-01T03:00:00Z", "findings": []},
        {"id": "INC-2", "service": "fax", "from": "2027-01-01T01:00:00Z", "findings": []}
      ],
      "tasks": [
        {"id": "T-2", "service": "old", "title": "Write the postmortem",
          "opened_at": "2027-01-01T01:30:00Z", "incident": "INC-1"},
        {"id": "T-1", "service": "old", "title": "Drain the queue",
          "opened_at": "2027-01-01T02:30:00Z"},
        {"id": "T-3", "service": "old", "title": "Tell the users",
          "opened_at": "2027-01-01T02:00:00Z", "required": false}
      ]
      `
    services = [
      service_json("web"),
      service_json("old", retired_at: 2),
      service_json("fax", "office", retired_at: 1),
    ]
    counts = traffic("web", 0, 3, good: 1000)
      + [count("old", 0, 1000, 0), count("old", 1, 900, 100), count("fax", 0, 1000, 0)]
    write_inputs(services, counts, lists)
    expect output_of("standing", "2027-01-01T03:00:00Z") == """
      Standings at 2027-01-01T03:00:00Z

      team  service  standing  target  allowance  spent    used  hours with data
      shop  old      frozen       99%       20.0    100  500.0%              2/3
      shop  web      normal       99%       30.0      0    0.0%              3/3

      Team shop: frozen until 2027-01-01T22:00:00Z at the earliest
        old froze at 2027-01-01T02:00:00Z. It has to:
          - bring its spending below 50% of its allowance
          - have counts for 90% of its window's hours, from its first count on
          - have a count for the latest hour
          - finish T-2 (from INC-1): Write the postmortem
          - finish T-1: Drain the queue
          It could thaw at 2027-01-01T22:00:00Z, with no more failures and 1,000 good requests an hour.
          It was frozen when it was retired, so it stays until it thaws.
        old has no data for 1 hour of INC-1.
      Teams with no service left:
        fax has no data for 2 hours of INC-2.
        fax has had INC-2 open since 2027-01-01T01:00:00Z.

      """
  })
}

test "the history of a service that's retired while frozen ends with its thaw" with scenarios {
  with_empty_disk(() => {
    tasks = `
      "tasks": [{"id": "T-1", "service": "web", "title": "Write the postmortem",
        "opened_at": "2027-01-01T01:30:00Z", "done_at": "2027-01-01T05:15:00Z"}]
      `
    counts = [count("web", 0, 985, 15)]
      + traffic("web", 1, 7, good: 1000)
      + [count("old", 0, 985, 15)]
      + traffic("old", 1, 5, good: 1000)
      + [count("old", 5, 0, 500), count("old", 6, 1000, 0)]
    write_inputs([service_json("web"), service_json("old", retired_at: 2)], counts, tasks)
    expect output_of("history", "2027-01-01T07:00:00Z") == """
      time                  service  standing  allowance  spent    used  hours with data
      2027-01-01T01:00:00Z  old      frozen         10.0     15  150.0%              1/1
      2027-01-01T01:00:00Z  web      frozen         10.0     15  150.0%              1/1
      2027-01-01T04:00:00Z  old      normal         40.0     15   37.5%              4/4
      2027-01-01T06:00:00Z  web      normal         60.0     15   25.0%              6/6

      """
  })
}

test "the exemption that's charged is the first granted to the service at fault" with scenarios {
  with_empty_disk(() => {
    lists = `
      "incidents": [{"id": "INC-1", "service": "web",
        "from": "2027-01-01T01:00:00Z", "until": "2027-01-01T03:00:00Z",
        "findings": [{"at_fault": "db", "found_at": "2027-01-01T03:00:00Z"}]}],
      "exemptions": [
        {"id": "EX-1", "service": "web", "reason": "Planned move",
          "from": "2027-01-01T00:00:00Z", "until": "2027-01-01T03:00:00Z",
          "granted_at": "2027-01-01T02:00:00Z"},
        {"id": "EX-2", "service": "web", "reason": "Planned move",
          "from": "2027-01-01T00:00:00Z", "until": "2027-01-01T01:00:00Z",
          "granted_at": "2027-01-01T01:00:00Z"},
        {"id": "EX-3", "service": "db", "reason": "Planned move",
          "from": "2027-01-01T02:00:00Z", "until": "2027-01-01T03:00:00Z",
          "granted_at": "2027-01-01T00:00:00Z"},
        {"id": "EX-4", "service": "web", "reason": "Planned move",
          "from": "2027-01-01T03:00:00Z", "until": "2027-01-01T04:00:00Z",
          "granted_at": "2027-01-01T04:15:00Z"}
      ]
      `
    counts =
      List.filled_by(4, at => count("web", at, 995 - at, 5 + at)) + traffic("db", 0, 4, good: 1000)
    write_inputs([service_json("web"), service_json("db", "platform")], counts, lists)
    expect output_of("charges", "2027-01-01T04:30:00Z") == """
      service,hour,failed,budget,exemption,incident
      web,2027-01-01T00:00:00Z,5,,EX-2,
      web,2027-01-01T01:00:00Z,6,db,,INC-1
      web,2027-01-01T02:00:00Z,7,,EX-3,INC-1
      web,2027-01-01T03:00:00Z,8,web,,

      """
  })
}

test "a later finding may give a retired service back its own failures" with scenarios {
  with_empty_disk(() => {
    incidents = `
      "incidents": [{"id": "INC-1", "service": "old",
        "from": "2027-01-01T01:00:00Z", "until": "2027-01-01T02:00:00Z",
        "findings": [{"at_fault": "web", "found_at": "2027-01-01T02:00:00Z"},
          {"at_fault": "old", "found_at": "2027-01-01T03:00:00Z"}]}]
      `
    counts = traffic("web", 0, 3, good: 1000) + [count("old", 0, 1000, 0), count("old", 1, 0, 7)]
    write_inputs([service_json("web"), service_json("old", retired_at: 1)], counts, incidents)
    expect output_of("charges", "2027-01-01T03:00:00Z") == """
      service,hour,failed,budget,exemption,incident
      old,2027-01-01T01:00:00Z,7,old,,INC-1

      """
  })
}

test "releases take their turns to the microsecond, in any time zone" with scenarios {
  with_empty_disk(() => {
    lists = `
      "tasks": [{"id": "T-1", "service": "web", "title": "Mend it",
        "opened_at": "2027-01-01T01:00:00Z", "done_at": "2027-01-01T01:30:00Z"}],
      "waivers": [{"id": "W-1", "team": "shop", "reason": "Agreed launch",
        "granted_at": "2027-01-01T01:00:00Z", "expires_at": "2027-01-01T09:00:00Z"}],
      "releases": [
        {"id": "R-1", "service": "web", "shipped_at": "2027-01-01T01:30:00.5Z", "task": "T-1"},
        {"id": "R-2", "service": "web", "shipped_at": "2027-01-01T01:30:00.000001Z", "task": "T-1"},
        {"id": "R-3", "service": "web", "shipped_at": "2027-01-01T07:00:00+05:30", "task": "T-1"}
      ]
      `
    counts = [count("web", 0, 900, 100), count("web", 1, 1000, 0)]
    write_inputs([service_json("web")], counts, lists)
    expect output_of("releases", "2027-01-01T02:00:00Z") == """
      release,service,shipped_at,standing,verdict,by
      R-3,web,2027-01-01T01:30:00Z,frozen,fix,T-1
      R-2,web,2027-01-01T01:30:00.000001Z,frozen,waived,W-1
      R-1,web,2027-01-01T01:30:00.500Z,frozen,breach,

      """
  })
}

test "findings that conflict are refused, even before they're made" with scenarios {
  with_empty_disk(() => {
    incidents = `
      "incidents": [
        {"id": "INC-1", "service": "web",
          "from": "2027-01-01T00:00:00Z", "until": "2027-01-01T02:00:00Z",
          "findings": [{"at_fault": "db", "found_at": "2027-01-01T05:00:00Z"}]},
        {"id": "INC-2", "service": "web",
          "from": "2027-01-01T01:00:00Z", "until": "2027-01-01T03:00:00Z",
          "findings": [{"at_fault": "web", "found_at": "2027-01-01T05:00:00Z"}]}
      ]
      `
    services = [service_json("web"), service_json("db", "platform")]
    write_inputs(services, [count("web", 0, 1000, 0)], incidents)
    expect run_command("history records.json counts.csv --at 2027-01-01T01:00:00Z") == refusal(
      1,
      "findings of INC-1 and INC-2 blame different services for one hour, at the same time",
    )
  })
}

test "a capital letter can't split a team in two" with scenarios {
  with_empty_disk(() => {
    write_inputs([service_json("web"), service_json("api", "Shop")], [count("web", 0, 1000, 0)])
    expect run_command("standing records.json counts.csv --at 2027-01-01T01:00:00Z")
      == refusal(1, "services web and api spell one team's name in different ways")
  })
}

test "an unknown task is a wrong option, even for an emergency with no tasks" with scenarios {
  with_empty_disk(() => {
    write_inputs([service_json("web"), service_json("db", "platform")], [count("web", 0, 1000, 0)])
    expect ask_gate("--service web --task T-9 --emergency --at 2027-01-01T01:00:00Z")
      == refusal(2, "task T-9 isn't in the records")
  })
}
