import ./helpers { count, hour, task }

fn counts_error(row: Str) -> Text {
  _ = parse_counts("service,hour,good,bad\n{row}\n") catch e { return "{e}" }
  "accepted"
}

fn policy_error(policy: Str) -> Text {
  text = `{"services": [{"name": "web", "team": "shop", "policy": ` + policy + "}]}"
  _ = parse_records(text) catch e { return "{e}" }
  "accepted"
}

test "counts are read by column name, in any time zone" {
  expect parse_counts("hour,service,bad,good\n2027-01-01T07:30:00+05:30,web,1,99\n")
    == [count("web", 2, 99, 1)]
}

test "the counts needn't end with a line break" {
  expect parse_counts("service,hour,good,bad\nweb,2027-01-01T00:00:00Z,99,3")
    == [count("web", 0, 99, 3)]
}

test "a count has to be whole, and for a whole hour" {
  expect counts_error("web,2027-01-01T00:30:00Z,1,1")
    == "hour: must be on the hour, in UTC, on line 2"
  expect counts_error("web,2027-01-01T00:00:00Z,1,-1") == "bad: must be at least 0, on line 2"
  expect counts_error("web,2027-01-01T00:00:00Z,5,")
    == "bad: is empty, but must be a whole number, on line 2"
  expect counts_error(" ,2027-01-01T00:00:00Z,5,0") == "service: can't be blank, on line 2"
}

test "a policy needs only a target" {
  records = parse_records(`{"services": [{"name": "a", "team": "b", "policy": {"target": 99.95}}]}`)
  expect records.services[0].policy == Policy {
    target: 99.95,
    window_days: 28,
    caution_above: 75,
    exit_below: 50,
    min_coverage: 90,
  }
}

test "a policy that's impossible or misspelled is refused" {
  expect policy_error(`{"target": 100}`)
    == `"services[0].policy.target": must be above 0 and below 100`
  expect policy_error(`{"target": 99.99999}`)
    == `"services[0].policy.target": must have at most 4 digits after the point`
  expect policy_error(`{"target": 99, "exit_below": 101}`)
    == `"services[0].policy.exit_below": must be 1 to 100`
  expect policy_error(`{"target": 99, "exit_bellow": 10}`).contains("isn't allowed here")
}

test "a required task holds a freeze from when it's opened until it's done" {
  postmortem = task("T1", "web", 2, 4)
  expect [1, 2, 3, 4].map(at => postmortem.holds_freeze(hour(at))) == [false, true, true, false]
  expect task("T2", "web", 2).holds_freeze(hour(9999))
  expect not Task { ..postmortem, required: false }.holds_freeze(hour(3))
}
