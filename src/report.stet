// The library's main call, which gives every team's standing at one time.
part proofs/report

import ./account { Account }
import ./budget { Usage }
import ./catalog { Catalog }
import ./charges { Posting, are_in_order, owed, posted }
import ./records { Hour, Name, Service, Span, Time }
import ./replay { Change, is_chronological, is_judged, last_standing, matches_counts, replay }
import ./standing { Standing }
import ./thaw { Thaw }
import ./warnings { Warning }

// Teams and services are in order of name. A service remains under its team until it leaves for
// `retirements`, and a team with no remaining service isn't listed.
pub data Report { at: Hour, teams: List<TeamReport>, retirements: List<Retirement> }

pub data TeamReport {
  name: Name,
  standing: Standing,
  earliest_thaw: Hour?,  // none unless the team is frozen
  services: List<ServiceReport>,
}

pub data ServiceReport {
  service: Service,
  standing: Standing,
  usage: Usage,
  history: List<Change>,
  thaw: Thaw?,  // none unless the service is frozen
  warnings: List<Warning>,
}

// A service that has left the standings.
pub data Retirement {
  service: Service,
  left_at: Hour,  // its `retired_at`, or its thaw if it was frozen then
  history: List<Change>,
  warnings: List<Warning>,  // as of the report, since retiring ends no incident
}

// Whether the counts and the ledger give these figures, for the window that ends at `end`.
pub spec fn is_on_record(usage: Usage, catalog: Catalog, account: Account, end: Hour) -> Bool {
  span = Span { end, length: account.service.policy.window_length() }
  matches_counts(usage, account.counts, span)
    and usage.spent == owed(catalog, account.service.name, span)
}

// Whether its figures are on record, and it has followed the rules at every hour up to `end`.
pub spec fn is_true_history(
  history: [Change],
  catalog: Catalog,
  account: Account,
  end: Hour,
) -> Bool {
  opaque
  is_chronological(history)
    and every change in history {
      change.at <= end and is_on_record(change.usage, catalog, account, change.at)
    }
    and every hour: Hour {
      every usage: Usage {
        if hour <= end and is_on_record(usage, catalog, account, hour) {
          is_judged(history, account, usage, hour)
        }
      }
    }
}

// Whether all its figures are on record, it has the warnings that are due, and it has followed the
// rules at every hour up to `at`.
pub spec fn ServiceReport.is_right(self, catalog: Catalog, at: Hour) -> Bool {
  opaque
  account = catalog.accounts.get(@service.name) else return false
  @service == account.service
    and is_true_history(@history, catalog, account, at)
    and @standing == last_standing(@history)
    and (@thaw is not none) == (@standing == :frozen)
    and is_on_record(@usage, catalog, account, at)
    and warnings.are_due(@warnings, account, at)
}

// A service leaves the standings at the first hour when it's retired, and isn't frozen.
pub spec fn may_leave(service: Service, history: [Change], hour: Hour) -> Bool {
  service.retired_at is some(retired)
    and retired <= hour
    and standing_after(history, hour) != :frozen
}

pub spec fn ServiceReport.stays(self, at: Hour) -> Bool {
  opaque
  every hour: Hour {
    if hour <= at { not may_leave(@service, @history, hour) }
  }
}

pub spec fn ServiceReport.is_frozen_if_retired(self, at: Hour) -> Bool {
  opaque
  if @service.retired_at is some(retired) and retired <= at {
    standing_after(@history, retired) == :frozen and @thaw is not none
  } else {
    true
  }
}

// Whether it followed the rules until it left, left as soon as it could, and has the warnings that
// are due at `at`.
pub spec fn Retirement.is_right(self, catalog: Catalog, at: Hour) -> Bool {
  opaque
  account = catalog.accounts.get(@service.name) else return false
  @service == account.service
    and @left_at <= at
    and is_true_history(@history, catalog, account, @left_at)
    and warnings.are_due(@warnings, account, at)
    and may_leave(@service, @history, @left_at)
    and every hour: Hour {
      if hour < @left_at { not may_leave(@service, @history, hour) }
    }
}

// A team stands where its worst service does, and thaws with its last.
pub spec fn TeamReport.sums_up_services(self) -> Bool {
  opaque
  (@standing == :frozen) == @services.any(each => each.standing == :frozen)
    and (@standing == :normal) == @services.all(each => each.standing == :normal)
    and (@earliest_thaw is none or @services.any(each => each.thaw?.earliest == @earliest_thaw))
    and every each in @services {
      if each.thaw is some(thaw) { @earliest_thaw is some(last) and thaw.earliest <= last }
    }
}

pub spec fn Report.is_right(self, catalog: Catalog) -> Bool {
  every team in @teams { team.sums_up_services() }
    and every each in @retirements { each.is_right(catalog, @at) }
    and every team in @teams {
      every each in team.services {
        each.service.team == team.name and each.is_right(catalog, @at) and each.stays(@at)
      }
    }
    // No service is lost, and no team is split in two, either of which could hide a freeze.
    and every _, account in catalog.accounts {
      @teams.any(team => team.services.any(each => each.service == account.service))
        or @retirements.any(each => each.service == account.service)
    }
    and @teams.all_distinct(team => team.name)
}

// Reports on the last whole hour before `now`. Nothing that's dated after that hour affects it.
pub fn Report.new(catalog: Catalog, now: Time) -> Report {
  claim result.at == now.round_down(1h)
  claim result.is_right(catalog)
  claim every team in result.teams { not team.services.is_empty() }

  // No service drops out of sight in a freeze, or before it's retired.
  claim every each in result.retirements {
    last_standing(each.history) != :frozen and each.service.is_retired(now)
  }

  // A retired service remains only if it was frozen when it was retired, and still is.
  claim every team in result.teams {
    every each in team.services { each.is_frozen_if_retired(result.at) }
  }

  at: Hour = now.round_down(1h)
  (by_team, retirements) = report_services(catalog, at)
  var teams = by_team.map((name, services) => report_team(name, services))
  teams.sort_by(team => team.name[..])
  prove every team in teams {
    every each in team.services { each.is_frozen_if_retired(at) }
  } by {
    only_a_freeze_keeps(each, catalog, at)
  }

  Report { at, teams, retirements }
}

// `name` has to be a team that has a remaining service.
pub fn Report.team(self, name: Str) -> read TeamReport {
  claim result.name == name and @teams.has(result)

  @teams.first_where(team => team.name == name) else panic("the team has a remaining service")
}

pub fn standing_in(history: [Change], hour: Hour) -> Standing {
  claim if is_chronological(history) { result == standing_after(history, hour) }

  changes = history[..history.partition_point(change => change.at <= hour)]
  changes.last()?.standing else :caution
}

// Each team's remaining services, and those that have left.
fn report_services(
  catalog: Catalog,
  at: Hour,
) -> (Map<Name, List<ServiceReport>>, List<Retirement>) {
  claim are_grouped(result.0, catalog, at)
  claim every each in result.1 { each.is_right(catalog, at) }
  claim every _, account in catalog.accounts { is_listed(result.0, result.1, account.service) }

  postings = charges.postings(catalog)
  var by_team = Map<Name, List<ServiceReport>>(), retirements = List<Retirement>()
  for name, account in catalog.accounts {
    invariant are_grouped(by_team, catalog, at)
    invariant every each in retirements { each.is_right(catalog, at) }
    invariant every other, done in catalog.accounts {
      _rest.has(other) or is_listed(by_team, retirements, done.service)
    }

    report = report_service(proof_only(catalog), account, postings[name], at)
    if report.retirement(proof_only(catalog), at) is some(retirement) {
      retirements.push(retirement)
    } else {
      by_team.get_or_insert(account.service.team, []).push(report)
    }
  }

  (by_team, retirements)
}

// Returns none unless the service has left by `at`, which is this report's hour.
fn ServiceReport.retirement(self, catalog: ProofOnly<Catalog>, at: Hour) -> Retirement? {
  proved require @is_right(catalog, at)
  claim (result is none) == @stays(at)
  claim if result is some(left) { left.service == @service and left.is_right(catalog, at) }

  left_at = try @leaving_hour(at)
  proof cut_is_true(@history, catalog, catalog.accounts[@service.name], at, left_at)
  Retirement {
    service: @service,
    left_at,
    history: @history.filter(change => change.at <= left_at),
    warnings: @warnings,
  }
}

// Retiring is no way out of a freeze, so a service that's frozen then stays until it thaws.
fn ServiceReport.leaving_hour(self, at: Hour) -> Hour? {
  proved require is_chronological(@history) and every change in @history { change.at <= at }
  claim if result is some(left) { left <= at and may_leave(@service, @history, left) }
  claim every hour: Hour {
    if hour <= at and may_leave(@service, @history, hour) { result is some(left) and left <= hour }
  }

  retired_at = try @service.retired_at
  if at < retired_at { return none }
  if standing_in(@history, retired_at) != :frozen { return retired_at }
  @history.first_where(change => retired_at < change.at and change.standing != :frozen)?.at
}

spec fn are_grouped(by_team: Map<Name, List<ServiceReport>>, catalog: Catalog, at: Hour) -> Bool {
  every team, services in by_team {
    every each in services {
      each.service.team == team and each.is_right(catalog, at) and each.stays(at)
    }
  }
}

spec fn is_listed(
  by_team: Map<Name, List<ServiceReport>>,
  retirements: [Retirement],
  service: Service,
) -> Bool {
  (by_team.get(service.team) is some(services) and services.any(each => each.service == service))
    or retirements.any(each => each.service == service)
}

fn report_service(
  catalog: ProofOnly<Catalog>,
  account: Account,
  postings: [Posting],
  at: Hour,
) -> ServiceReport {
  proved require catalog.accounts.get(account.service.name) == account and are_in_order(postings)
  proved require every span: Span {
    posted(postings, span) == owed(catalog, account.service.name, span)
  }

  claim result.service == account.service and result.is_right(catalog, at)
  claim if account.service.policy.is_overspent(result.usage) { result.standing == :frozen }

  track = replay(account, postings, at)
  ServiceReport {
    service: account.service,
    standing: track.standing,
    usage: track.window.usage,
    history: track.history,
    thaw: thaw.forecast(track, at),
    warnings: warnings.for_account(account, at),
  }
}

fn report_team(name: Name, services: [ServiceReport]) -> TeamReport {
  claim result.name == name and result.services == services and result.sums_up_services()

  worst = services.max_by(each => each.standing.severity) else panic("a team has a service")
  TeamReport {
    name,
    standing: worst.standing,
    earliest_thaw: services.filter_map(each => each.thaw?.earliest).max(),
    services,
  }
}
