import ./helpers { count, hour, task }

fn counts_error(row: Str) -> Text {
  _ = parse_counts("service,hour,good,bad\n{row}\n") catch e { return "{e}" }
  "accepted"
}

fn policy_error(policy: Str) -> Text {
  text = `{"services": [{"name": "web", "team": "shop", "policy": ` + policy + "}]}"
  _ = parse_records(text) catch e { return "{e}" }
  "accepted"
}

test "counts are read by column name, in any time zone" {
  expect parse_counts("hour,service,bad,good\n2027-01-01T07:30:00+05:30,web,1,99\n")
    == [count("web", 2, 99, 1)]
}

test "the counts needn't end with a line break" {
  expect parse_counts("service,hour,good,bad\nweb,2027-01-01T00:00:00Z,99,3")
    == [count("web", 0, 99, 3)]
}

test "a count has to be whole, and for a whole hour" {
  expect counts_error("web,2027-01-01T00:30:00Z,1,1")
    == "hour: must be on the hour, in UTC, on line 2"
  expect counts_error("web,2027-01-01T00:00:00Z,1,-1") == "bad: must be at least 0, on line 2"
  expect counts_error("web,2027-01-01T00:00:00Z,5,")
    == "bad: is empty, but must be a whole number, on line 2"
  expect counts_error(" ,2027-01-01T00:00:00Z,5,0") == "service: can't be blank, on line 2"
}

test "a policy needs only a target" {
  records = parse_records(`{"services": [{"name": "a", "team": "b", "policy": {"target": 99.95}}]}`)
  expect records.services[0].policy == Policy {
    target: 99.95,
    window_days: 28,
    caution_above: 75,
    exit_below: 50,
    min_coverage: 90,
    stale_after: 3,
  }
}

test "a policy that's impossible or misspelled is refused" {
  expect policy_error(`{"target": 100}`)
    == `"services[0].policy.target": must be above 1 and below 100. It's a percentage, such as 99.9`
  expect policy_error(`{"target": 99.99999}`)
    == `"services[0].policy.target": must have at most 4 digits after the point. `
      + "It's a percentage, such as 99.9"
  expect policy_error(`{"target": 99, "exit_below": 101}`)
    == `"services[0].policy.exit_below": must be 1 to 100`
  expect policy_error(`{"target": 99, "exit_bellow": 10}`).contains("isn't allowed here")
}

test "a target is above 1 and below 100, and any other is told that it's a percentage" (
  drawn: i32,
) {
  digits = each(Int(drawn), 0, 1, 9999, 10_001, 99_999, 999_999, 1_000_001)
  for places in 0..=9 {
    one = 10.pow(places)
    answer = policy_error("\{\"target\": {digits}e-{places}}")
    if one < digits < 100 * one and digits * 10_000 % one == 0 {
      expect answer == "accepted"
    } else {
      expect answer.ends_with("It's a percentage, such as 99.9")
    }
  }
}

test "stale_after is 1 to 65,535 hours" {
  expect policy_error("\{\"target\": 99, \"stale_after\": {each(1, 65_535)}}") == "accepted"
  expect policy_error("\{\"target\": 99, \"stale_after\": {each(0, 65_536)}}")
    == `"services[0].policy.stale_after": must be 1 to 65535`
}

test "the times of a release and a waiver are in the years 0 to 9999" {
  template = `
    {"services": [],
      "releases": [{"id": "R", "service": "web", "shipped_at": "#"}],
      "waivers": [{"id": "W", "team": "shop", "reason": "Launch", "granted_at": "#", "expires_at": "#"}]}
    `
  field = each("shipped_at", "granted_at", "expires_at")
  (at, is_accepted) = each(
    ("-000001-12-31T23:59:59Z", false),
    ("0000-01-01T00:00:00Z", true),
    ("9999-12-31T23:59:59.999999Z", true),
    ("9999-12-31T23:00:00-01:00", false),
  )
  text = template.replace("{field}\": \"#", "{field}\": \"{at}").replace("#", format_time(hour(0)))
  _ = parse_records(text) catch e {
    expect not is_accepted and "{e}".ends_with("{field}\": must be in the years 0 to 9999, in UTC")
    return
  }

  expect is_accepted
}

fn retirement_error(at: Str) -> Text {
  text = `{"services": [{"name": "a", "team": "b", "retired_at": "#", "policy": {"target": 99}}]}`
  _ = parse_records(text.replace("#", at)) catch e { return "{e}" }
  "accepted"
}

test "retired_at is on the hour in UTC, in the years 0 to 9999" {
  for at in ["0000-01-01T00:00:00Z", "2027-01-01T07:30:00+05:30", "9999-12-31T23:00:00Z"] {
    expect retirement_error(at) == "accepted"
  }

  for at in ["2027-01-01T00:00:00.000001Z", "2027-01-01T07:00:00+05:30"] {
    expect retirement_error(at) == `"services[0].retired_at": must be on the hour, in UTC`
  }

  for at in ["-000001-12-31T23:00:00Z", "9999-12-31T23:00:00-01:00"] {
    expect retirement_error(at)
      == `"services[0].retired_at": must be in the years 0 to 9999, in UTC`
  }
}

test "a required task holds a freeze from when it's opened until it's done" {
  postmortem = task("T1", "web", 2, 4)
  expect [1, 2, 3, 4].map(at => postmortem.holds_freeze(hour(at))) == [false, true, true, false]
  expect task("T2", "web", 2).holds_freeze(hour(9999))
  expect not Task { ..postmortem, required: false }.holds_freeze(hour(3))
}
