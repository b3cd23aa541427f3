// Whether a release may ship. Holds go by the last whole hour, and tasks and waivers by the exact
// time, so that a repair needn't wait.
import ./catalog { Account, Catalog, Kind }
import ./records { Hour, Name, Release, Time, Waiver }
import ./report { Report }
import ./standing { Standing }

// `fix` has the task's id, and `waived` the waiver's.
pub type Verdict = clear | emergency | fix(Name) | waived(Name) | blocked

// A release to judge, whether or not it has shipped.
pub data Proposal { service: Text, at: Time, task: Text? = none, emergency: Bool = false }

// A recorded release, with its team's standing and its verdict as it shipped.
pub data Ruling { release: Release, standing: Standing, verdict: Verdict }

// A reason to hold a release. Each names a service, and `frozen` has its earliest thaw.
pub type Hold = frozen(Name, Hour) | no_recent_data(Name)

// The holds are the team's frozen services in order of name, and then missing data.
pub data Decision { verdict: Verdict, holds: List<Hold> }

// A proposal's service or task isn't in the records.
pub data Unknown { kind: Kind, name: Text }

// What the releases so far have left. Each team's waivers are in the catalog's order.
type Log { rulings: List<Ruling>, unused: Map<Name, List<Waiver>> }

// The releases that have shipped by `now`, in order of time and then of id.
pub fn rulings(catalog: Catalog, now: Time) -> List<Ruling> {
  Log(catalog, Report(catalog, now), now).rulings
}

// Judges a release that would ship after all those that are recorded by its time.
pub fn decide(catalog: Catalog, proposal: Proposal) -> Decision {
  account = catalog.accounts.get(proposal.service)
    else fail Unknown { kind: :service, name: proposal.service }
  if proposal.task is some(id) and not catalog.tasks.has(id) {
    fail Unknown { kind: :task, name: id }
  }

  report = Report(catalog, proposal.at)
  team = report.team(account.service.team)
  var holds = team.services.filter_map(each => {
    each.thaw.map(thaw => Hold.frozen(each.service.name, thaw.earliest))
  })

  if not has_recent_data(account, report.at) { holds.push(:no_recent_data(account.service.name)) }

  log = Log(catalog, report, proposal.at)
  Decision { verdict: log.verdict(catalog, proposal, team.standing), holds }
}

// Gives each release up to `now` its turn. `report` is for that time.
fn Log.new(catalog: Catalog, report: Report, now: Time) -> Log {
  var log = Log { rulings: [], unused: catalog.waivers.group_by(waiver => waiver.team) }
  for release in catalog.releases.filter(each => each.shipped_at <= now) {
    log.add(catalog, report, release)
  }

  log
}

fn Log.add(edit self, catalog: Catalog, report: Report, release: Release) {
  team = catalog.account(release.service).service.team
  standing = report.standing_at(team, release.shipped_at.round_down(1h))
  verdict = @verdict(catalog, Proposal.of(release), standing)
  if verdict is :waived(id) { @unused[team].retain(waiver => waiver.id != id) }
  @rulings.push(Ruling { release, standing, verdict })
}

pub fn Proposal.of(release: Release) -> Proposal {
  Release { service, shipped_at, task, emergency, .. } = release
  Proposal { service, at: shipped_at, task, emergency }
}

// The verdict on the next release, whose team has this standing.
fn Log.verdict(self, catalog: Catalog, proposal: Proposal, standing: Standing) -> Verdict {
  account = catalog.account(proposal.service)
  team = account.service.team
  if standing != :frozen and has_recent_data(account, proposal.at.round_down(1h)) { return :clear }
  if proposal.emergency { return :emergency }
  if proposal.task is some(id) {
    task = catalog.tasks[id]
    if task.is_open(proposal.at) and catalog.account(task.service).service.team == team {
      return :fix(task.id)
    }
  }

  waivers = @unused.get(team) else return :blocked
  waiver = waivers.first_where(each => each.is_in_force(proposal.at)) else return :blocked
  :waived(waiver.id)
}

fn has_recent_data(account: Account, hour: Hour) -> Bool {
  ended = account.counts[..account.counts.partition_point(count => count.hour < hour)]
  latest = ended.last() else return false
  hour - latest.hour <= account.service.policy.stale_after * 1h
}
