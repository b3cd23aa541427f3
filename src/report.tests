import time
import ./helpers { hour, service, traffic }
import ./records { Incident, Records, format_time, parse_counts, parse_records }
import ./render

pub fn two_teams() -> Catalog {
  Catalog(
    Records {
      services: [service("web"), service("db", "storage"), service("cart"), service("ads")],
    },
    traffic("web", 0, 99, [(30, 300)])
      + traffic("cart", 0, 99, [(40, 300)])
      + traffic("ads", 0, 99, [(25, 200)])
      + traffic("db", 0, 99),
  )
}

fn teams_at(at: Int) -> List<(Text, Standing, Hour?)> {
  Report(two_teams(), hour(at)).teams.map(team => (team.name, team.standing, team.earliest_thaw))
}

test "a team stands where its worst service does, and thaws with its last" {
  expect teams_at(25) == [("shop", :normal, none), ("storage", :normal, none)]
  expect teams_at(26) == [("shop", :caution, none), ("storage", :normal, none)]
  expect teams_at(31) == [("shop", :frozen, hour(55)), ("storage", :normal, none)]
  expect teams_at(41)[0] == ("shop", :frozen, hour(65))
  expect teams_at(64)[0] == ("shop", :frozen, hour(65))
  expect teams_at(65)[0] == ("shop", :normal, none)
}

test "an hour that hasn't ended isn't judged" {
  expect Report(two_teams(), hour(31) - 1s) == Report(two_teams(), hour(30))
}

test "with no services there are no teams" {
  expect Report(Catalog(Records { services: [] }, []), hour(0)).teams.is_empty()
}

// Each kind of time appears once, as a # and its position.
const records_template = `
  {
    "services": [
      {"name": "web", "team": "shop", "policy": {"target": 90, "window_days": 1}},
      {"name": "db", "team": "shop", "policy": {"target": 90, "window_days": 1}}
    ],
    "incidents": [{"id": "I", "service": "web", "from": "#0", "until": "#1",
      "findings": [{"at_fault": "db", "found_at": "#2"}]}],
    "exemptions": [{"id": "E", "service": "db", "from": "#3", "until": "#4",
      "granted_at": "#5", "reason": "upgrade"}],
    "tasks": [{"id": "T", "service": "db", "title": "Mend it", "opened_at": "#6", "done_at": "#7"}]
  }
  `

// Records and counts in which the time at `position` is `odd`.
fn inputs_with(position: Int, odd: Str) -> (Text, Text) {
  var records_text: Text = records_template
  var counts_text: Text = "service,hour,good,bad\nweb,#8,1,5\n"
  for at, usual in [0, 1, 2, 0, 1, 3, 2, 4, 0] {
    text: Text = if at == position { odd } else { format_time(hour(usual)) }
    records_text = records_text.replace("#{at}", text)
    counts_text = counts_text.replace("#{at}", text)
  }

  (records_text, counts_text)
}

// The ends of RFC 3339's range and of a Moment's, and the times beside them.
const odd_times: List<Text> = [
  "-016298-09-08T13:14:57Z",
  "-016298-09-08T14:00:00Z",
  "-000001-12-31T23:00:00Z",
  "0000-01-01T00:00:00Z",
  "1969-12-31T23:00:00Z",
  "9999-12-31T23:00:00Z",
  "+010000-01-01T00:00:00Z",
  "+020237-04-25T10:00:00Z",
  "+020237-04-25T10:45:03Z",
]

test "an open incident's start is printed truly, however long ago it was" {
  from = time.parse_moment(odd_times[each(1..6)]) else panic("it's a Moment")
  incidents: List<Incident> = [Incident { id: "I", service: "web", from }]
  catalog = Catalog(Records { services: [service("web")], incidents }, [])
  (_, since) = render.standings(Report(catalog, max(from, hour(0)))).cut_text(" open since ")
  expect time.parse_moment((since else "").trim_suffix(".\n")) == from
}

test "any time in any field is refused, or else is replayed and printed truly" {
  odd = odd_times[each(0..odd_times.size)]
  (records_text, counts_text) = inputs_with(each(0..9), odd)
  (parsed, counts) = (parse_records(records_text), parse_counts(counts_text)) catch _ {
    expect time.parse(odd) is none
    return
  }

  if parsed.tasks[0].opened_at < hour(0) {
    expect Catalog(parsed, counts) fails :task_before_counts("T", _)
    return
  }

  catalog = Catalog(parsed, counts) catch :out_of_order(_, _) { return }
  now = time.parse(each("0000-01-01T00:00:00Z", "2027-01-02T00:00:00Z", "9999-12-31T23:59:59Z"))
    else panic("it's RFC 3339")
  for report in Report(catalog, now).teams[0].services {
    for change in report.history { expect time.parse(format_time(change.at)) == change.at }
  }

  for charge in charges.ledger(catalog, now) {
    expect time.parse(format_time(charge.count.hour)) == charge.count.hour
  }
}
