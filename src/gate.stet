// Whether a release may ship. Holds go by the last whole hour, and tasks and waivers by the exact
// time, so that a repair needn't wait.
part proofs/gate

import ./account { Account }
import ./catalog { Catalog }
import ./catalog_spec { are_by_expiry, expires_first }
import ./problem { Kind }
import ./records { Hour, Name, Release, Time, Waiver }
import ./report { Report, ServiceReport, TeamReport }
import ./roster { Roster, stood }
import ./standing { Standing }

// `fix` has the task's id, and `waived` the waiver's.
pub type Verdict = clear | emergency | fix(Name) | waived(Name) | blocked

// A release to judge, whether or not it has shipped.
pub data Proposal { service: Text, at: Time, task: Text? = none, emergency: Bool = false }

// A recorded release, with its team's standing and its verdict as it shipped.
pub data Ruling { release: Release, standing: Standing, verdict: Verdict }

// A reason to hold a release. `no_recent_data` names the release's own service.
pub type Hold = frozen(Freeze) | no_recent_data(Name)

pub data Freeze {
  service: Name,
  earliest_thaw: Hour,
  has_recent_data: Bool,  // by its own `stale_after`. It can't thaw without counts
  is_retired: Bool,
}

// The holds are the team's frozen services in order of name, and then missing data.
pub data Decision { verdict: Verdict, holds: List<Hold> }

// A proposal's service or task isn't in the records.
pub data Unknown { kind: Kind, name: Text }

// A proposal's service is retired by its time.
pub data Retired { service: Text }

// The releases so far, and each team's waivers that they haven't used, in the catalog's order.
type Log { rulings: List<Ruling>, unused: Map<Name, List<Waiver>> }

// The rules of README.md, with none of the code's helpers. `earlier` are the releases before it.
pub spec fn is_due(
  verdict: Verdict,
  catalog: Catalog,
  proposal: Proposal,
  standing: Standing,
  earlier: [Ruling],
) -> Bool {
  opaque
  account = catalog.accounts.get(proposal.service) else return false
  team = account.service.team
  if standing != :frozen and not is_stale(account, proposal.at.round_down(1h)) {
    return verdict is :clear
  }

  if proposal.emergency { return verdict is :emergency }
  if proposal.task is some(id) and is_fix_for(catalog, id, team, proposal.at) {
    return verdict is :fix(named) and named == id
  }

  match verdict {
    :waived(id) => any waiver in catalog.waivers {
      waiver.id == id
        and is_usable(waiver, team, proposal.at, earlier)
        and every other in catalog.waivers {
          if is_usable(other, team, proposal.at, earlier) { expires_first(waiver, other) }
        }
    }
    :blocked => every waiver in catalog.waivers {
      not is_usable(waiver, team, proposal.at, earlier)
    }
    else => false
  }
}

pub spec fn is_stale(account: Account, end: Hour) -> Bool {
  not account.counts.any(count => {
    count.good + count.bad > 0
      and count.hour < end
      and end - count.hour <= account.service.policy.stale_after * 1h
  })
}

pub spec fn is_fix_for(catalog: Catalog, id: Str, team: Str, now: Moment) -> Bool {
  task = catalog.tasks.get(id) else return false
  catalog.accounts.get(task.service) is some(account)
    and account.service.team == team
    and task.opened_at <= now
    and not (task.done_at is some(done) and done < now)
}

pub spec fn is_usable(waiver: Waiver, team: Str, now: Moment, earlier: [Ruling]) -> Bool {
  waiver.team == team
    and waiver.granted_at <= now < waiver.expires_at
    and not is_used(waiver.id, earlier)
}

pub spec fn is_used(id: Str, earlier: [Ruling]) -> Bool {
  earlier.any(each => each.verdict is :waived(used) and used == id)
}

// Whether a report for the last whole hour gives the proposal's team this standing.
pub spec fn Proposal.meets(self, catalog: Catalog, standing: Standing) -> Bool {
  catalog.accounts.get(@service) is some(account)
    and stood(catalog, account.service.team, @at.round_down(1h), standing)
}

// Whether each has the standing and the verdict that were due in its turn.
pub spec fn are_right(list: [Ruling], catalog: Catalog) -> Bool {
  every at, ruling in list {
    Proposal.of(ruling.release).meets(catalog, ruling.standing)
      and is_due(ruling.verdict, catalog, Proposal.of(ruling.release), ruling.standing, list[..at])
  }
}

pub spec fn are_all_by(list: [Ruling], catalog: Catalog, now: Moment) -> Bool {
  list.map(ruling => ruling.release) == catalog.releases.filter(each => each.shipped_at <= now)
}

// Whether anything on record could let it through a hold.
pub spec fn has_excuse(catalog: Catalog, proposal: Proposal) -> Bool {
  team = catalog.accounts.get(proposal.service)?.service.team else return false
  proposal.emergency
    or (proposal.task is some(id) and is_fix_for(catalog, id, team, proposal.at))
    or catalog.waivers.any(
      each => each.team == team and each.granted_at <= proposal.at < each.expires_at
    )
}

// Whether these are just the team's frozen services, each with its own facts, and any missing data.
pub spec fn are_holds(
  holds: [Hold],
  catalog: Catalog,
  team: TeamReport,
  account: Account,
  end: Hour,
) -> Bool {
  every hold: Hold {
    holds.has(hold) == match hold {
      :frozen(freeze) => team.services.any(each => freeze.describes(each, catalog, end))
      :no_recent_data(name) => name == account.service.name and is_stale(account, end)
    }
  }
}

pub spec fn Freeze.describes(self, report: ServiceReport, catalog: Catalog, end: Hour) -> Bool {
  account = catalog.accounts.get(report.service.name) else return false
  @service == report.service.name
    and report.thaw?.earliest == @earliest_thaw
    and @has_recent_data == not is_stale(account, end)
    and @is_retired == (account.service.retired_at is some(retired) and retired <= end)
}

// The releases that have shipped by `now`, in order of time and then of id.
pub fn rulings(catalog: Catalog, now: Time) -> List<Ruling> {
  claim are_all_by(result, catalog, now) and are_right(result, catalog)

  // No waiver lets two releases through.
  claim every j in 0..result.size {
    every i in 0..j {
      not (result[j].verdict is :waived(_) and result[i].verdict == result[j].verdict)
    }
  }

  // A freeze is never broken unnoticed, and never keeps out a rollback.
  claim every ruling in result {
    if ruling.standing == :frozen and ruling.verdict is not :blocked {
      has_excuse(catalog, Proposal.of(ruling.release))
    }
  }

  claim every ruling in result {
    not (ruling.release.emergency and ruling.verdict is :blocked)
  }

  Log(catalog, Report(catalog, now), now).rulings
}

// Judges a release that would ship after all those that are recorded by its time.
pub fn decide(catalog: Catalog, proposal: Proposal) -> Decision {
  claim succeeds
    == (catalog.accounts.get(proposal.service) is some(named)
      and not named.service.is_retired(proposal.at)
      and not (proposal.task is some(id) and not catalog.tasks.has(id)))
  claim if succeeds {
    own = catalog.account(proposal.service)
    reported = Report(catalog, proposal.at).team(own.service.team)
    is_due(result.verdict, catalog, proposal, reported.standing, rulings(catalog, proposal.at))
      and are_holds(result.holds, catalog, reported, own, proposal.at.round_down(1h))
  }

  // Nothing that's held gets through without an excuse, and nothing is held without a reason.
  claim if succeeds { (result.verdict is :clear) == result.holds.is_empty() }
  claim if succeeds {
    result.holds.is_empty() or result.verdict is :blocked or has_excuse(catalog, proposal)
  }

  account = catalog.accounts.get(proposal.service)
    else fail Unknown { kind: :service, name: proposal.service }
  if account.service.is_retired(proposal.at) { fail Retired { service: proposal.service } }
  if proposal.task is some(id) and not catalog.tasks.has(id) {
    fail Unknown { kind: :task, name: id }
  }

  report = Report(catalog, proposal.at)
  team = report.team(account.service.team)
  proof frozen_has_thaw(catalog, report, team)
  Decision {
    verdict: Log(catalog, report, proposal.at).verdict(catalog, proposal, team.standing),
    holds: holds_on(catalog, team, account, report.at),
  }
}

fn holds_on(catalog: Catalog, team: TeamReport, account: Account, hour: Hour) -> List<Hold> {
  proved require account.is_in_order() and account.all_counts_have_data()
  claim are_holds(result, catalog, team, account, hour)
  claim result.is_empty()
    == (team.services.all(each => each.thaw is none) and not is_stale(account, hour))

  var holds = List<Hold>()
  for at, each in team.services {
    invariant every hold: Hold {
      holds.has(hold)
        == (hold is :frozen(freeze)
          and team.services[..at].any(done => freeze.describes(done, catalog, hour)))
    }

    thaw = each.thaw else continue
    frozen = catalog.account(each.service.name)
    holds.push(:frozen(Freeze {
      service: frozen.service.name,
      earliest_thaw: thaw.earliest,
      has_recent_data: has_recent_data(frozen, hour),
      is_retired: frozen.service.is_retired(hour),
    }))
  }

  if not has_recent_data(account, hour) { holds.push(:no_recent_data(account.service.name)) }
  holds
}

// Gives each release up to `now` its turn. `report` is for that time.
fn Log.new(catalog: Catalog, report: Report, now: Time) -> Log {
  proved require report.is_right(catalog) and report.at == now.round_down(1h)
  claim are_all_by(result.rulings, catalog, now) and are_right(result.rulings, catalog)
  claim result.has_unused(catalog)

  roster = Roster(report)
  var log = Log { rulings: [], unused: catalog.waivers.group_by(waiver => waiver.team) }
  for release in catalog.releases.filter(each => each.shipped_at <= now) {
    invariant are_right(log.rulings, catalog) and log.has_unused(catalog)

    log.add(catalog, roster, release)
  }

  log
}

fn Log.add(edit self, catalog: Catalog, roster: Roster, release: Release) {
  proved require roster.report.is_right(catalog)
  proved require release.shipped_at.round_down(1h) <= roster.report.at
  proved require are_right(@rulings, catalog) and @has_unused(catalog)
  claim are_right(@rulings, catalog) and @has_unused(catalog)
  claim @rulings.map(ruling => ruling.release)
    == (old @rulings).map(ruling => ruling.release) + [release]

  team = catalog.account(release.service).service.team
  standing = roster.standing_at(team, release.shipped_at.round_down(1h))
  verdict = @verdict(catalog, Proposal.of(release), standing)
  if verdict is :waived(id) { @unused[team].retain(waiver => waiver.id != id) }
  @rulings.push(Ruling { release, standing, verdict })
}

pub fn Proposal.of(release: Release) -> Proposal {
  claim result.service == release.service and result.at == release.shipped_at
  claim result.task == release.task and result.emergency == release.emergency

  Release { service, shipped_at, task, emergency, .. } = release
  Proposal { service, at: shipped_at, task, emergency }
}

// The verdict on the next release, whose team has this standing.
fn Log.verdict(self, catalog: Catalog, proposal: Proposal, standing: Standing) -> Verdict {
  proved require @has_unused(catalog)
  claim is_due(result, catalog, proposal, standing, @rulings)

  account = catalog.account(proposal.service)
  team = account.service.team
  if standing != :frozen and has_recent_data(account, proposal.at.round_down(1h)) { return :clear }
  if proposal.emergency { return :emergency }
  if proposal.task is some(id) {
    task = catalog.tasks[id]
    if task.makes_fix(proposal.at) and catalog.account(task.service).service.team == team {
      return :fix(task.id)
    }
  }

  waivers = @unused.get(team) else return :blocked
  waiver = waivers.first_where(each => each.is_in_force(proposal.at)) else return :blocked
  :waived(waiver.id)
}

fn has_recent_data(account: Account, hour: Hour) -> Bool {
  proved require account.is_in_order() and account.all_counts_have_data()
  claim result == not is_stale(account, hour)

  ended = account.counts[..account.counts.partition_point(count => count.hour < hour)]
  latest = ended.last() else return false
  hour - latest.hour <= account.service.policy.stale_after * 1h
}
