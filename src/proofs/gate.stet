// Why the log always knows which waivers are unused.
part of gate

spec fn Log.has_unused(self, catalog: Catalog) -> Bool {
  every team, waivers in @unused {
    are_by_expiry(waivers) and every waiver in waivers {
      catalog.waivers.has(waiver) and waiver.team == team and not is_used(waiver.id, @rulings)
    }
  }
    and every waiver in catalog.waivers {
      is_used(waiver.id, @rulings)
        or (@unused.get(waiver.team) is some(waivers) and waivers.has(waiver))
    }
}

proof fn frozen_has_thaw(catalog: Catalog, report: Report, team: TeamReport) {
  require report.is_right(catalog), report.teams.has(team)
  claim (team.standing != :frozen) == team.services.all(each => each.thaw is none)
}
