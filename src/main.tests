// Runs the real main on a simulated machine. Here are the helpers, and then the tests of wrong
// options and invalid input, which all the commands share. Each command's own are in commands/.
import server/scenarios { CommandResult, run_command, write_file }
import ./helpers { count, hour, traffic }
import ./records { Count, format_time }

pub const demo_records: [u8] = embed "../demo/records.json"
const demo_counts: [u8] = embed "../demo/counts.csv"

pub fn with_empty_disk(scene: fn()) { scenarios.run(main, autostart: false, scene) }

// The disk starts with the demo's records.json and counts.csv.
pub fn with_demo(scene: fn()) {
  files: [(Str, [u8])] = [("records.json", demo_records), ("counts.csv", demo_counts)]
  scenarios.run(main, autostart: false, files: files, scene)
}

// What a command that succeeds prints, for records.json and counts.csv.
pub fn output_of(command: Str, at: Str) -> Text {
  result = run_command("{command} records.json counts.csv --at {at}")
  expect result.exit_code == 0 and result.stderr == ""
  result.stdout
}

pub fn ask_gate(options: Str) -> CommandResult {
  run_command("gate records.json counts.csv {options}")
}

// The gate is asked about `service`.
fn every_command(service: Str) -> List<Text> {
  ["standing", "history", "charges", "releases", "gate --service {service}"]
}

pub fn refusal(exit_code: u8, message: Str) -> CommandResult {
  CommandResult { exit_code, stderr: "error-budget: {message}\n" }
}

fn given_twice(option: Str) -> CommandResult { refusal(2, "{option} was given twice (see --help)") }

// Its window is one day, and by default it may fail one request in a hundred.
pub fn service_json(
  name: Str,
  team: Str = "shop",
  retired_at: Int? = none,
  target: Str = "99",
  stale_after: Int? = none,
) -> Text {
  var policy: List<Text> = [`"target": ` + target, `"window_days": 1`]
  if stale_after is some(hours) { policy.push(`"stale_after": ` + "{hours}") }

  var fields: List<Text> = [text_field("name", name), text_field("team", team)]
  if retired_at is some(at) { fields.push(text_field("retired_at", format_time(hour(at)))) }
  fields.push(`"policy": ` + object(policy))
  object(fields)
}

fn text_field(name: Str, value: Str) -> Text { "\"{name}\": \"{value}\"" }

fn object(fields: [Text]) -> Text { "\{{fields.join(", ")}}" }

// Writes both files. `more` is the JSON of the records' other lists.
pub fn write_inputs(services: [Text], counts: [Count], more: Str = "") {
  lists: Text = if more.is_empty() { "" } else { ", {more}" }
  write_file("records.json", "\{\"services\": [{services.join(", ")}]{lists}}")
  rows = counts.map(each => "{each.service},{format_time(each.hour)},{each.good},{each.bad}\n")
  write_file("counts.csv", "service,hour,good,bad\n{rows.join("")}")
}

// shop keeps web, and retires old, which is in caution from hour 2. office retires fax at hour 1.
pub fn write_retirements(old_retired_at: Int, later_counts: [Count] = [], more: Str = "") {
  services = [
    service_json("web"),
    service_json("old", retired_at: old_retired_at),
    service_json("fax", "office", retired_at: 1),
  ]
  counts = traffic("web", 0, 3, good: 1000)
    + [count("old", 0, 1000, 0), count("old", 1, 984, 16), count("fax", 0, 999, 1)]
  write_inputs(services, counts + later_counts, more)
}

test "a missing file or a wrong option exits with 2" with scenarios {
  with_demo(() => {
    expect run_command("standing none counts.csv") == refusal(2, "none: no such file or folder")
    expect run_command("standing records.json counts.csv --at soon").exit_code == 2
  })
}

test "giving --service, --task or --at twice is a wrong option" with scenarios {
  with_demo(() => {
    (first, second) = ("2027-01-07T00:00:00Z", each("2027-01-05T00:00:00Z", "2027-01-07T00:00:00Z"))
    for command in every_command("database") {
      expect run_command("{command} --at {first} records.json counts.csv --at={second}")
        == given_twice("--at")
    }

    expect ask_gate("--service database --service checkout --at {first}")
      == given_twice("--service")
    expect ask_gate("--service database --task T-1 --task T-2 --at {first}")
      == given_twice("--task")
  })
}

test "invalid input exits with 1, and prints no report" with scenarios {
  with_demo(() => {
    expect run_command("standing counts.csv counts.csv")
      == refusal(1, "counts.csv: must be JSON, but has a syntax error at byte 0")

    write_file("counts.csv", "service,hour,good,bad\nsearch,2027-01-04T00:00:00Z,5,-1\n")
    expect run_command("standing records.json counts.csv")
      == refusal(1, "counts.csv: bad: must be at least 0, on line 2")

    write_file("counts.csv", "service,hour,good,bad\nserach,2027-01-04T00:00:00Z,5,1\n")
    expect run_command("standing records.json counts.csv")
      == refusal(1, "service serach is named, but isn't in the records")
  })
}

test "a time that can't be replayed or printed is refused" with scenarios {
  with_demo(() => {
    hour = each("+020237-04-25T10:00:00Z", "-000005-01-01T00:00:00Z", "0000-01-01T00:00:00+05:00")
    write_file("counts.csv", "service,hour,good,bad\nsearch,{hour},1,5\n")
    expect run_command("history records.json counts.csv")
      == refusal(1, "counts.csv: hour: must be in the years 0 to 9999, in UTC, on line 2")
  })
}

test "a target that's written as a fraction is refused" with scenarios {
  with_empty_disk(() => {
    web = service_json("web", target: each("0.999", "1"))
    write_inputs([web], [count("web", 0, 100, 900)])

    command = each("standing", "gate --service web")
    expect run_command("{command} records.json counts.csv --at 2027-01-01T01:00:00Z") == refusal(
      1,
      `records.json: "services[0].policy.target": must be above 1 and below 100. `
        + "It's a percentage, such as 99.9",
    )
  })
}

test "a stray space can't hide a team's freeze" with scenarios {
  with_demo(() => {
    write_file("records.json", demo_records.replace(`"platform"`, `"shop "`))
    expect run_command("standing records.json counts.csv --at 2027-01-07T00:00:00Z")
      == refusal(1, "services checkout and database spell one team's name in different ways")
  })
}

test "a capital letter can't split a team in two" with scenarios {
  with_empty_disk(() => {
    write_inputs([service_json("web"), service_json("api", "Shop")], [count("web", 0, 1000, 0)])
    expect run_command("standing records.json counts.csv --at 2027-01-01T01:00:00Z")
      == refusal(1, "services web and api spell one team's name in different ways")
  })
}

test "a row of zeros is checked like any other" with scenarios {
  with_empty_disk(() => {
    write_inputs([service_json("web")], [count("web", 0, each(1000, 0), 0), count("web", 0, 0, 0)])
    expect run_command("standing records.json counts.csv --at 2027-01-01T01:00:00Z")
      == refusal(1, "web has two counts for 2027-01-01T00:00:00Z")

    write_inputs([service_json("web")], [count("wbe", 0, 0, 0)])
    expect run_command("standing records.json counts.csv")
      == refusal(1, "service wbe is named, but isn't in the records")
  })
}

test "findings that conflict are refused, even before they're made" with scenarios {
  with_empty_disk(() => {
    incidents = `
      "incidents": [
        {"id": "INC-1", "service": "web",
          "from": "2027-01-01T00:00:00Z", "until": "2027-01-01T02:00:00Z",
          "findings": [{"at_fault": "db", "found_at": "2027-01-01T05:00:00Z"}]},
        {"id": "INC-2", "service": "web",
          "from": "2027-01-01T01:00:00Z", "until": "2027-01-01T03:00:00Z",
          "findings": [{"at_fault": "web", "found_at": "2027-01-01T05:00:00Z"}]}
      ]
      `
    services = [service_json("web"), service_json("db", "platform")]
    write_inputs(services, [count("web", 0, 1000, 0)], incidents)
    expect run_command("history records.json counts.csv --at 2027-01-01T01:00:00Z") == refusal(
      1,
      "findings of INC-1 and INC-2 blame different services for one hour, at the same time",
    )
  })
}

test "counts that begin while a required task is open are refused" with scenarios {
  with_empty_disk(() => {
    tasks = `
      "tasks": [{"id": "T-1", "service": "web", "title": "Write the postmortem",
        "opened_at": "2027-01-01T01:30:00Z", "done_at": "2027-01-01T02:30:00Z"}]
      `
    counts = traffic("web", 0, 2, good: 0) + [count("web", 2, 1000, 1), count("web", 3, 1000, 0)]
    write_inputs([service_json("web")], counts, tasks)

    command = each(every_command("web"))
    at = each("2026-01-01T00:00:00Z", "2027-01-01T04:00:00Z")
    expect run_command("{command} records.json counts.csv --at {at}") == refusal(
      1,
      "the counts begin at 2027-01-01T02:00:00Z, when required task T-1 was already open",
    )
  })
}

test "every command refuses blame for failures after the blamed service retired" with scenarios {
  with_empty_disk(() => {
    incidents = `
      "incidents": [{"id": "INC-1", "service": "web",
        "from": "2027-01-01T01:00:00Z", "until": "2027-01-01T03:00:00Z",
        "findings": [{"at_fault": "old", "found_at": "2027-01-01T03:00:00Z"},
          {"at_fault": "web", "found_at": "2027-01-01T04:00:00Z"}]}]
      `
    counts = traffic("web", 0, 2, good: 1000)
      + [count("web", 3, 1000, 0), count("web", 2, 0, 5000)]
      + traffic("old", 0, 2, good: 1000)
    write_inputs([service_json("web"), service_json("old", retired_at: 2)], counts, incidents)

    command = each(every_command("web"))
    at = each("2027-01-01T01:00:00Z", "2027-01-01T04:00:00Z")
    expect run_command("{command} records.json counts.csv --at {at}")
      == refusal(1, "incident INC-1 blames old for failures when it was already retired")
  })
}

test "every command refuses a release of a service that was retired" with scenarios {
  with_empty_disk(() => {
    releases = `"releases": [{"id": "R-7", "service": "old", "shipped_at": "2027-01-01T02:00:00Z"}]`
    write_retirements(2, more: releases)

    command = each(every_command("old"))
    at = each("2027-01-01T01:00:00Z", "2027-01-01T04:00:00Z")
    expect run_command("{command} records.json counts.csv --at {at}")
      == refusal(1, "release R-7 shipped when old was already retired")
  })
}

test "every command refuses a waiver for an unknown team" with scenarios {
  with_empty_disk(() => {
    waivers = `
      "waivers": [{"id": "W-1", "team": "shopping", "reason": "Agreed launch",
        "granted_at": "2027-01-01T00:00:00Z", "expires_at": "2027-01-01T12:00:00Z"}]
      `
    write_inputs([service_json("web")], [count("web", 0, 1000, 0)], waivers)

    command = each(every_command("web"))
    expect run_command("{command} records.json counts.csv --at 2027-01-01T01:00:00Z")
      == refusal(1, "team shopping is named, but isn't in the records")
  })
}
