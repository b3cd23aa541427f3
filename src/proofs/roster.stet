// Why a later report's history agrees with an earlier report.
part of roster

spec fn standing_before(history: [Change], hour: Hour) -> Standing {
  last_standing(history.filter(change => change.at < hour))
}

// Both have taken the same step at each hour.
proof fn histories_agree(
  catalog: Catalog,
  account: Account,
  early: [Change],
  early_at: Hour,
  late: [Change],
  late_at: Hour,
  hour: Hour,
) {
  require is_true_history(early, catalog, account, early_at), hour <= early_at
  require is_true_history(late, catalog, account, late_at), hour <= late_at
  decreases (hour - first_hour) / 1h
  claim standing_after(early, hour) == standing_after(late, hour)

  if hour > first_hour {
    previous: Hour = hour - 1h
    histories_agree(catalog, account, early, early_at, late, late_at, previous)
  }

  // A change at this hour has its true figures. If neither has one, both stay as they were.
  if early.first_where(change => change.at == hour) is some(change) {
    step_agrees(catalog, account, early, early_at, late, late_at, hour, change.usage)
  } else if late.first_where(change => change.at == hour) is some(change) {
    step_agrees(catalog, account, early, early_at, late, late_at, hour, change.usage)
  }
}

proof fn step_agrees(
  catalog: Catalog,
  account: Account,
  early: [Change],
  early_at: Hour,
  late: [Change],
  late_at: Hour,
  hour: Hour,
  usage: Usage,
) {
  require is_true_history(early, catalog, account, early_at), hour <= early_at
  require is_true_history(late, catalog, account, late_at), hour <= late_at
  require is_on_record(usage, catalog, account, hour)
  require standing_before(early, hour) == standing_before(late, hour)
  claim standing_after(early, hour) == standing_after(late, hour)
}

// A service is in both reports' teams, or leaves between them, or has left by the first.
proof fn service_agrees(
  catalog: Catalog,
  early: ServiceReport,
  hour: Hour,
  late: ServiceReport,
  late_at: Hour,
) {
  require early.is_right(catalog, hour), late.is_right(catalog, late_at)
  require early.service == late.service, hour <= late_at
  claim early.standing == standing_after(late.history, hour)

  account = catalog.accounts[early.service.name]
  histories_agree(catalog, account, early.history, hour, late.history, late_at, hour)
}

proof fn leaves_later(
  catalog: Catalog,
  early: ServiceReport,
  hour: Hour,
  late: Retirement,
  late_at: Hour,
) {
  require early.is_right(catalog, hour), early.stays(hour), late.is_right(catalog, late_at)
  require early.service == late.service
  claim hour < late.left_at and early.standing == standing_after(late.history, hour)

  account = catalog.accounts[early.service.name]
  first: Hour = min(hour, late.left_at)
  histories_agree(catalog, account, early.history, hour, late.history, late.left_at, first)
}

proof fn never_returns(
  catalog: Catalog,
  early: Retirement,
  hour: Hour,
  late: ServiceReport,
  late_at: Hour,
) {
  require early.is_right(catalog, hour), late.is_right(catalog, late_at)
  require early.service == late.service, hour <= late_at
  claim not late.stays(late_at)

  account = catalog.accounts[early.service.name]
  histories_agree(
    catalog, account, early.history, early.left_at, late.history, late_at, early.left_at,
  )
}

proof fn leaves_once(
  catalog: Catalog,
  early: Retirement,
  hour: Hour,
  late: Retirement,
  late_at: Hour,
) {
  require early.is_right(catalog, hour), late.is_right(catalog, late_at)
  require early.service == late.service
  claim early.left_at == late.left_at and late.left_at <= hour

  account = catalog.accounts[early.service.name]
  first: Hour = min(early.left_at, late.left_at)
  histories_agree(catalog, account, early.history, early.left_at, late.history, late.left_at, first)
}

spec fn is_member(member: Member, report: Report) -> Bool {
  report.teams.any(team => team.services.any(each => member == remaining_member(each)))
    or report.retirements.any(each => member == gone_member(each))
}

// Whether these are all of the report's services, and no others.
spec fn are_members(list: [Member], report: Report) -> Bool {
  every member in list { is_member(member, report) }
    and every team in report.teams {
      every each in team.services { list.has(remaining_member(each)) }
    }
    and every each in report.retirements { list.has(gone_member(each)) }
}

spec fn are_by_team(by_team: Map<Name, List<Member>>, report: Report) -> Bool {
  every name, list in by_team {
    every member in list { member.service.team == name and is_member(member, report) }
  }
    and every team in report.teams {
      every each in team.services { is_under_team(remaining_member(each), by_team) }
    }
    and every each in report.retirements { is_under_team(gone_member(each), by_team) }
}

spec fn is_under_team(member: Member, by_team: Map<Name, List<Member>>) -> Bool {
  by_team.get(member.service.team) is some(list) and list.has(member)
}

// What the search for an earlier standing relies on.
spec fn is_in_order(report: Report) -> Bool {
  every team in report.teams {
    every each in team.services {
      each.service.team == team.name and is_chronological(each.history)
    }
  } and every each in report.retirements { is_chronological(each.history) }
}

proof fn is_searchable(report: Report, catalog: Catalog) {
  require report.is_right(catalog)
  claim is_in_order(report)
}

// Whether, by the report's histories, the team had a service with that standing at that hour.
spec fn had(report: Report, name: Str, hour: Hour, standing: Standing) -> Bool {
  opaque
  report.teams.any(team => {
    team.name == name and team.services.any(each => standing_after(each.history, hour) == standing)
  })
    or report.retirements.any(each => {
      each.service.team == name
        and hour < each.left_at
        and standing_after(each.history, hour) == standing
    })
}

proof fn none_is_lost(
  catalog: Catalog,
  early: Report,
  then: TeamReport,
  first: ServiceReport,
  late: Report,
) {
  require early.is_right(catalog), late.is_right(catalog), early.at <= late.at
  require early.teams.has(then), then.services.has(first)
  claim had(late, then.name, early.at, first.standing)

  if late.retirements.first_where(each => each.service == first.service) is some(left) {
    leaves_later(catalog, first, early.at, left, late.at)
  } else if late.teams.first_where(team => team.services.any(each => each.service == first.service))
        is some(team)
      and team.services.first_where(each => each.service == first.service) is some(second) {
    service_agrees(catalog, first, early.at, second, late.at)
  }
}

proof fn remaining_was_there(
  catalog: Catalog,
  early: Report,
  then: TeamReport,
  late: ServiceReport,
  late_at: Hour,
) {
  require early.is_right(catalog), early.teams.has(then), early.at <= late_at
  require late.is_right(catalog, late_at), late.stays(late_at), late.service.team == then.name
  claim then.services.any(each => each.standing == standing_after(late.history, early.at))

  if early.retirements.first_where(each => each.service == late.service) is some(left) {
    never_returns(catalog, left, early.at, late, late_at)
  }

  if then.services.first_where(each => each.service == late.service) is some(first) {
    service_agrees(catalog, first, early.at, late, late_at)
  }
}

proof fn retired_was_there(
  catalog: Catalog,
  early: Report,
  then: TeamReport,
  late: Retirement,
  late_at: Hour,
) {
  require early.is_right(catalog), early.teams.has(then), early.at < late.left_at
  require late.is_right(catalog, late_at), late.service.team == then.name
  claim then.services.any(each => each.standing == standing_after(late.history, early.at))

  if early.retirements.first_where(each => each.service == late.service) is some(left) {
    leaves_once(catalog, left, early.at, late, late_at)
  }

  if then.services.first_where(each => each.service == late.service) is some(first) {
    leaves_later(catalog, first, early.at, late, late_at)
  }
}

proof fn team_agrees(catalog: Catalog, early: Report, then: TeamReport, late: Report) {
  require early.is_right(catalog),
    early.teams.has(then),
    late.is_right(catalog),
    early.at <= late.at
  claim every standing: Standing {
    had(late, then.name, early.at, standing) == then.services.any(each => each.standing == standing)
  }

  prove every first in then.services { had(late, then.name, early.at, first.standing) } by {
    none_is_lost(catalog, early, then, first, late)
  }

  prove every team in late.teams {
    every second in team.services {
      if team.name == then.name {
        then.services.any(each => each.standing == standing_after(second.history, early.at))
      }
    }
  } by {
    remaining_was_there(catalog, early, then, second, late.at)
  }

  prove every left in late.retirements {
    if left.service.team == then.name and early.at < left.left_at {
      then.services.any(each => each.standing == standing_after(left.history, early.at))
    }
  } by {
    retired_was_there(catalog, early, then, left, late.at)
  }
}

spec fn is_worst(standing: Standing, report: Report, name: Str, hour: Hour) -> Bool {
  standing
    == if had(report, name, hour, :frozen) {
      :frozen
    } else if had(report, name, hour, :caution) {
      :caution
    } else {
      :normal
    }
}

proof fn worst_stood(late: Report, catalog: Catalog, name: Str, hour: Hour, worst: Standing) {
  require late.is_right(catalog), hour <= late.at, is_worst(worst, late, name, hour)
  claim stood(catalog, name, hour, worst)

  prove every early: Report {
    every then in early.teams {
      if early.at == hour and early.is_right(catalog) and then.name == name {
        then.standing == worst
      }
    }
  } by {
    team_agrees(catalog, early, then, late)
  }
}
