// Why a later report's history agrees with an earlier report.
part of report

spec fn standing_after(history: [Change], hour: Hour) -> Standing {
  last_standing(history.filter(change => change.at <= hour))
}

spec fn standing_before(history: [Change], hour: Hour) -> Standing {
  last_standing(history.filter(change => change.at < hour))
}

// The earliest hour that a Moment can hold.
const first_hour: Hour = Moment.from_seconds(-576_460_752_303).round_up(1h)

// Both have taken the same step at each hour.
proof fn histories_agree(
  catalog: Catalog,
  early: ServiceReport,
  early_at: Hour,
  late: ServiceReport,
  late_at: Hour,
  hour: Hour,
) {
  require early.is_right(catalog, early_at), late.is_right(catalog, late_at)
  require early.service == late.service, hour <= early_at <= late_at
  decreases (hour - first_hour) / 1h
  claim standing_after(early.history, hour) == standing_after(late.history, hour)

  if hour > first_hour {
    previous: Hour = hour - 1h
    histories_agree(catalog, early, early_at, late, late_at, previous)
    prove early.history.filter(change => change.at < hour)
      == early.history.filter(change => change.at <= previous)
    prove late.history.filter(change => change.at < hour)
      == late.history.filter(change => change.at <= previous)
  }

  // A change at this hour has its true figures. If neither has one, both stay as they were.
  if early.history.first_where(change => change.at == hour) is some(change) {
    step_agrees(catalog, early, early_at, late, late_at, hour, change.usage)
  } else if late.history.first_where(change => change.at == hour) is some(change) {
    step_agrees(catalog, early, early_at, late, late_at, hour, change.usage)
  }
}

proof fn step_agrees(
  catalog: Catalog,
  early: ServiceReport,
  early_at: Hour,
  late: ServiceReport,
  late_at: Hour,
  hour: Hour,
  usage: Usage,
) {
  require early.is_right(catalog, early_at), late.is_right(catalog, late_at)
  require early.service == late.service, hour <= early_at <= late_at
  require catalog.accounts.get(early.service.name) is some(account)
    and is_on_record(usage, catalog, account, hour)
  require standing_before(early.history, hour) == standing_before(late.history, hour)
  claim standing_after(early.history, hour) == standing_after(late.history, hour)
}

proof fn service_agrees(
  catalog: Catalog,
  early: ServiceReport,
  hour: Hour,
  late: ServiceReport,
  late_at: Hour,
) {
  require early.is_right(catalog, hour), late.is_right(catalog, late_at)
  require early.service == late.service, hour <= late_at
  claim early.standing == standing_after(late.history, hour)

  histories_agree(catalog, early, hour, late, late_at, hour)
}

// Every report has the same services in a team.
proof fn same_services(
  catalog: Catalog,
  one: Report,
  team: TeamReport,
  other: Report,
  same: TeamReport,
) {
  require one.is_right(catalog), one.teams.has(team), other.is_right(catalog), other.teams.has(same)
  require team.name == same.name
  claim every each in team.services { same.services.any(twin => twin.service == each.service) }
}

spec fn is_worst(standing: Standing, team: TeamReport, hour: Hour) -> Bool {
  (standing == :frozen) == team.services.any(each => standing_after(each.history, hour) == :frozen)
    and (standing == :normal)
      == team.services.all(each => standing_after(each.history, hour) == :normal)
}

proof fn team_agrees(
  catalog: Catalog,
  early: Report,
  then: TeamReport,
  late: Report,
  team: TeamReport,
  worst: Standing,
) {
  require early.is_right(catalog),
    early.teams.has(then),
    late.is_right(catalog),
    late.teams.has(team)
  require then.name == team.name, early.at <= late.at, is_worst(worst, team, early.at)
  claim then.standing == worst

  same_services(catalog, early, then, late, team)
  same_services(catalog, late, team, early, then)
  prove every first in then.services {
    every second in team.services {
      if first.service == second.service {
        first.standing == standing_after(second.history, early.at)
      }
    }
  } by {
    service_agrees(catalog, first, early.at, second, late.at)
  }
}

proof fn worst_stood(
  late: Report,
  catalog: Catalog,
  team: TeamReport,
  hour: Hour,
  worst: Standing,
) {
  require late.is_right(catalog), late.teams.has(team), hour <= late.at, is_worst(worst, team, hour)
  claim stood(catalog, team.name, hour, worst)

  prove every early: Report {
    every then in early.teams {
      if early.at == hour and early.is_right(catalog) and then.name == team.name {
        then.standing == worst
      }
    }
  } by {
    team_agrees(catalog, early, then, late, team, worst)
  }
}
