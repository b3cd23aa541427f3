// Writes reports as text.
import csv
import printf
import unicode
import ./budget { Policy, Usage }
import ./charges { Charge }
import ./gate { Decision, Freeze, Ruling }
import ./records { Task, format_time }
import ./report { Report, ServiceReport, TeamReport }
import ./roster { Member, Roster, members }
import ./thaw { Thaw }
import ./warnings { Warning }

// A table of the services, and then each team's standing, its way out of a freeze and its warnings.
pub fn standings(report: Report) -> Text {
  var rows: List<List<Text>> = [["team", "service", "standing", "target"] + usage_headings]
  for team in report.teams {
    for each in team.services {
      policy = each.service.policy
      target = "{policy.target.text().without_trailing_zeros()}%"
      cells: List<Text> = [team.name, each.service.name, each.standing.name, target]
      rows.push(cells + usage_cells(policy, each.usage))
    }
  }

  roster = Roster(report)
  lines = report.teams.flat_map(
    team => team_lines(team, report.at) + warning_lines(roster.team(team.name))
  ) + former_teams_warnings(report)
  var text = "Standings at {format_time(report.at)}\n\n{format_table(rows)}\n"
  for line in lines { text.add("{printf.replace_control_chars(line)}\n") }
  text
}

// Every change of standing, oldest first, with the figures at the time.
pub fn history(report: Report) -> Text {
  var rows = members(report).flat_map(member => history_rows(member))
  rows.sort()
  rows.insert(0, ["time", "service", "standing"] + usage_headings)
  format_table(rows)
}

fn history_rows(member: Member) -> List<List<Text>> {
  Member { service, history, .. } = member
  history.map(change => {
    cells: List<Text> = [format_time(change.at), service.name, change.standing.name]
    cells + usage_cells(service.policy, change.usage)
  })
}

// CSV, in which each row names either a budget or an exemption.
pub fn ledger(charges: [Charge]) -> Text {
  var writer = csv.Writer.for_people(',', line_ending: :lf)
  writer.write_row(["service", "hour", "failed", "budget", "exemption", "incident"])
  for Charge { count, payer, incident } in charges {
    (budget, exemption) = match payer {
      :budget(name) => (name[..], "")
      :exemption(id) => ("", id[..])
    }

    hour = format_time(count.hour)
    writer.write_row([count.service, hour, "{count.bad}", budget, exemption, incident else ""])
  }

  writer.take_text()
}

// The verdict, and then each reason for a hold.
pub fn decision(decided: Decision) -> Text {
  verdict: Text = match decided.verdict {
    :clear => "clear"
    :emergency => "emergency"
    :fix(task) => "fix {task}"
    :waived(waiver) => "waived {waiver}"
    :blocked => "blocked"
  }

  reasons = decided.holds.flat_map(hold => match hold {
    :frozen(freeze) => freeze_lines(freeze)
    :no_recent_data(name) => ["  {name} has no recent data."]
  })

  ([verdict] + reasons).map(line => "{printf.replace_control_chars(line)}\n").join("")
}

fn freeze_lines(freeze: Freeze) -> List<Text> {
  thaw = format_time(freeze.earliest_thaw)
  var lines: List<Text> = ["  {freeze.service} is frozen until {thaw} at the earliest."]
  if not freeze.has_recent_data {
    lines.push("    It has no recent data, and can't thaw without counts.")
  }

  if freeze.is_retired { lines.push(retired_line) }
  lines
}

const retired_line = "    It was frozen when it was retired, so it stays until it thaws."

// CSV, in which a release that shipped though it was blocked is a breach.
pub fn releases(rulings: [Ruling]) -> Text {
  var writer = csv.Writer.for_people(',', line_ending: :lf)
  writer.write_row(["release", "service", "shipped_at", "standing", "verdict", "by"])
  for Ruling { release, standing, verdict } in rulings {
    (word, id) = match verdict {
      :clear => ("clear", "")
      :emergency => ("emergency", "")
      :fix(task) => ("fix", task[..])
      :waived(waiver) => ("waived", waiver[..])
      :blocked => ("breach", "")
    }

    shipped_at = format_time(release.shipped_at)
    writer.write_row([release.id, release.service, shipped_at, standing.name, word, id])
  }

  writer.take_text()
}

// Three columns of words, and then numbers.
fn format_table(rows: [List<Text>]) -> Text {
  unicode.format_table(rows, [:left, :left, :left, :right, :right, :right, :right, :right])
}

const usage_headings: List<Text> = ["allowance", "spent", "used", "hours with data"]

// The allowance is rounded down and the share up, so overspending never looks as if it fits.
fn usage_cells(policy: Policy, usage: Usage) -> List<Text> {
  allowance = policy.allowance_millionths(usage)
  used = if allowance == 0 {
    "-"
  } else {
    "{tenths((usage.spent * 1_000_000_000 + allowance - 1) / allowance)}%"
  }

  [
    tenths(allowance / 100_000),
    usage.spent.text().with_commas(),
    used,
    "{usage.hours_with_data}/{usage.hours_watched}",
  ]
}

fn tenths(number: i128) -> Text { "{number / 10}.{number % 10}".with_commas() }

fn team_lines(team: TeamReport, at: Moment) -> List<Text> {
  earliest = team.earliest_thaw else return ["Team {team.name}: {team.standing.name}"]
  var lines: List<Text> = ["Team {team.name}: frozen until {format_time(earliest)} at the earliest"]
  for each in team.services {
    thaw = each.thaw else continue
    lines.append(thaw_lines(each, thaw))

    // Only a freeze that it was in at `retired_at` keeps a retired service here (see Report.new).
    if each.service.is_retired(at) { lines.push(retired_line) }
  }

  lines
}

fn thaw_lines(report: ServiceReport, thaw: Thaw) -> List<Text> {
  policy = report.service.policy
  freeze = report.history.last() else panic("a freeze is in the history")
  var lines: List<Text> = ["  {report.service.name} froze at {format_time(freeze.at)}. It has to:"]
  for obstacle in thaw.obstacles {
    steps: List<Text> = match obstacle {
      :spending => ["bring its spending below {policy.exit_below}% of its allowance"]
      :coverage => [coverage_step(policy, report.usage)]
      :latest_hour => ["have a count for the latest hour"]
      :tasks => thaw.open_tasks.map(task => task_step(task))
    }

    for step in steps { lines.push("    - {step}") }
  }

  lines.push(
    "    It could thaw at {format_time(thaw.earliest)}, with no more failures and "
      + "{thaw.hourly_good.with_noun("good request", "good requests")} an hour."
  )
  lines
}

// These have no team's line to go under.
fn former_teams_warnings(report: Report) -> List<Text> {
  teams = Set.of(report.teams.map(team => team.name))
  var lines = warning_lines(members(report).filter(member => not teams.has(member.service.team)))
  if not lines.is_empty() { lines.insert(0, "Teams with no service left:") }
  lines
}

fn warning_lines(services: [Member]) -> List<Text> {
  var lines = List<Text>()
  for member in services {
    name = member.service.name
    for Warning { incident, hours_without_data, open_since } in member.warnings {
      if hours_without_data > 0 {
        lines.push("  {name} has no data for {hours_without_data.with_noun("hour")} of {incident}.")
      }

      if open_since is some(from) {
        lines.push("  {name} has had {incident} open since {format_time(from)}.")
      }
    }
  }

  lines
}

fn coverage_step(policy: Policy, usage: Usage) -> Text {
  is_new = usage.hours_watched < policy.window_hours()
  start = if is_new { ", from its first count on" } else { "" }
  "have counts for {policy.min_coverage}% of its window's hours{start}"
}

fn task_step(task: Task) -> Text {
  source = if task.incident is some(id) { " (from {id})" } else { "" }
  "finish {task.id}{source}: {task.title}"
}
