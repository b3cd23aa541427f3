// Why the log always has the right waivers left.
part of gate

spec fn Log.has_unused(self, catalog: Catalog) -> Bool {
  every team, waivers in @unused {
    are_by_expiry(waivers) and every waiver in waivers {
      catalog.waivers.has(waiver) and waiver.team == team and not is_used(waiver.id, @rulings)
    }
  }
    and every waiver in catalog.waivers {
      is_used(waiver.id, @rulings)
        or (@unused.get(waiver.team) is some(waivers) and waivers.has(waiver))
    }
}
