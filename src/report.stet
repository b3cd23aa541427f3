// The library's main call, which gives every team's standing at one time.
import ./budget { Usage }
import ./catalog { Account, Catalog }
import ./charges { Posting }
import ./records { Hour, Name, Service }
import ./replay { Change, replay }
import ./standing { Standing }
import ./thaw { Thaw }

// Teams and services are in order of name.
pub data Report { at: Hour, teams: List<TeamReport> }

pub data TeamReport {
  name: Name,
  standing: Standing,
  earliest_thaw: Hour?,  // none unless the team is frozen
  services: List<ServiceReport>,
}

pub data ServiceReport {
  service: Service,
  standing: Standing,
  usage: Usage,
  history: List<Change>,
  thaw: Thaw?,  // none unless the service is frozen
}

// Reports on the last whole hour before `now`. Nothing that's dated after that hour affects it.
pub fn Report.new(catalog: Catalog, now: Moment) -> Report {
  at: Hour = now.round_down(1h)
  postings = charges.postings(catalog)
  var by_team = Map<Name, List<ServiceReport>>()
  for name, account in catalog.accounts {
    by_team.get_or_insert(account.service.team, [])
      .push(report_service(account, postings[name], at))
  }

  var teams = by_team.map((name, services) => report_team(name, services))
  teams.sort_by(team => team.name[..])
  Report { at, teams }
}

fn report_service(account: Account, postings: [Posting], at: Hour) -> ServiceReport {
  proved require account.is_in_order() and charges.are_in_order(postings)
  claim if account.service.policy.is_overspent(result.usage) { result.standing == :frozen }

  track = replay(account, postings, at)
  ServiceReport {
    service: account.service,
    standing: track.standing,
    usage: track.window.usage,
    history: track.history,
    thaw: thaw.forecast(track, at),
  }
}

// A team stands where its worst service does, and thaws with its last.
fn report_team(name: Name, services: [ServiceReport]) -> TeamReport {
  claim (result.standing == :frozen) == services.any(each => each.standing == :frozen)
  claim (result.standing == :normal) == services.all(each => each.standing == :normal)

  worst = services.max_by(each => each.standing.severity) else panic("a team has a service")
  TeamReport {
    name,
    standing: worst.standing,
    earliest_thaw: services.filter_map(each => each.thaw?.earliest).max(),
    services,
  }
}
