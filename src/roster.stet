// A report keeps the services that remain apart from those that have retired and gone. Histories
// and warnings are about both, so this is the one place that brings them together.
part proofs/roster

import ./account { Account }
import ./budget { Usage }
import ./catalog { Catalog }
import ./records { Hour, Name, Service }
import ./replay { Change, first_hour, is_chronological, last_standing }
import ./report {
  Report, Retirement, ServiceReport, TeamReport, is_on_record, is_true_history, standing_after,
  standing_in,
}
import ./standing { Standing }
import ./warnings { Warning }

// A service of a report, whether it remains or has gone.
pub data Member {
  service: read Service,
  history: [Change],
  warnings: [Warning],
  left_at: Hour?,  // none if it remains
}

// Every team that has ever had a service, with its members in order of name.
pub type Roster { pub readonly report: read Report, by_team: Map<Name, List<Member>> }
  claim are_by_team(@by_team, @report)

// Whether a report for that hour gives the team this standing.
pub spec fn stood(catalog: Catalog, name: Str, hour: Hour, standing: Standing) -> Bool {
  opaque
  every report: Report {
    if report.at == hour and report.is_right(catalog) {
      every team in report.teams {
        if team.name == name { team.standing == standing }
      }
    }
  }
}

// In order of name.
pub fn members(report: Report) -> List<Member> {
  claim are_members(result, report)

  remaining = report.teams.flat_map(team => team.services.map(each => remaining_member(each)))
  gone = report.retirements.map(each => gone_member(each))
  (remaining + gone).sorted_by(member => member.service.name[..])
}

fn remaining_member(each: ServiceReport) -> Member {
  Member { service: each.service, history: each.history, warnings: each.warnings, left_at: none }
}

fn gone_member(each: Retirement) -> Member {
  Member {
    service: each.service,
    history: each.history,
    warnings: each.warnings,
    left_at: each.left_at,
  }
}

fn Member.remains_at(self, hour: Hour) -> Bool { hour < (@left_at else return true) }

pub fn Roster.new(report: Report) -> Roster {
  claim result.report == report

  Roster { report, by_team: members(report).group_by(member => member.service.team) }
}

// `name` has to be the team of some service.
pub fn Roster.team(self, name: Str) -> [Member] { @by_team[name] }

// Where a team stood at an hour up to the report's, which saves replaying the counts again.
// It has to have had a remaining service at that hour.
pub fn Roster.standing_at(self, name: Str, hour: Hour) -> Standing {
  claim every catalog: Catalog {
    if @report.is_right(catalog) and hour <= @report.at { stood(catalog, name, hour, result) }
  }

  standings = @standings_at(name, hour)
  worst = standings.max_by(standing => standing.severity) else panic("a team has a service")
  prove every catalog: Catalog {
    if @report.is_right(catalog) and hour <= @report.at { stood(catalog, name, hour, worst) }
  } by {
    is_searchable(@report, catalog)
    worst_stood(@report, catalog, name, hour, worst)
  }

  worst
}

// The standings of the team's services that remained at that hour.
fn Roster.standings_at(self, name: Str, hour: Hour) -> List<Standing> {
  claim if is_in_order(@report) {
    every standing: Standing { result.has(standing) == had(@report, name, hour, standing) }
  }

  @team(name).filter_map(member => {
    if member.remains_at(hour) { standing_in(member.history, hour) } else { none }
  })
}
