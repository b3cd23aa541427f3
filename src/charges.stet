// Who pays for each failed request.
import ./catalog { Account, Blame, Catalog }
import ./records { Count, Exemption, Hour, Name }

pub type Payer = budget(Name) | exemption(Name)

// All of a count's failures go to one payer. `incident` is the one whose finding chose it.
pub data Charge { count: Count, payer: Payer, incident: Name? }

// A change to what a budget has spent in `hour`. It takes effect at `at`, and is negative for a
// refund.
pub data Posting { at: Moment, hour: Hour, failures: Int }

// The charges, by service and then by hour. Like a Report, they're as of the last whole hour.
pub fn ledger(catalog: Catalog, now: Moment) -> List<Charge> {
  spec hour = now.round_down(1h)

  // No failure is left out, and none is charged twice.
  claim result.map(charge => charge.count)
    == catalog.accounts.values()
      .flat_map(account => account.counts)
      .filter(count => count.bad > 0 and count.hour + 1h <= hour)
  claim every charge in result { is_justified(catalog, charge, hour) }

  at = now.round_down(1h)
  counts = catalog.accounts.values().flat_map(account => account.counts)
  counts
    .filter(count => count.bad > 0 and count.hour + 1h <= at)
    .map(count => charge_for(catalog, count, at))
}

// Whether records that were known at `now` allow this payer.
pub spec fn is_justified(catalog: Catalog, charge: Charge, now: Moment) -> Bool {
  match charge.payer {
    :budget(name) => is_answerable(catalog, name, charge.count, now)
      and catalog.accounts.get(name) is some(account)
      and not account.exemptions.any(each => is_excused(each, charge.count, now))
    :exemption(id) => any name, account in catalog.accounts {
      is_answerable(catalog, name, charge.count, now)
        and account.exemptions.any(each => each.id == id and is_excused(each, charge.count, now))
    }
  }
}

// A service answers for the failures that a finding blames on it, and for its own that no finding
// covers.
pub spec fn is_answerable(catalog: Catalog, name: Str, count: Count, now: Moment) -> Bool {
  failing = catalog.accounts.get(count.service) else return false
  if failing.blames.any(blame => is_found(blame, count, now)) {
    failing.blames.any(blame => is_found(blame, count, now) and blame.at_fault == name)
  } else {
    name == count.service
  }
}

pub spec fn is_found(blame: Blame, count: Count, now: Moment) -> Bool {
  blame.found_at <= now
    and blame.from <= count.hour
    and not (blame.until is some(end) and end <= count.hour)
}

pub spec fn is_excused(exemption: Exemption, count: Count, now: Moment) -> Bool {
  exemption.granted_at <= now and exemption.from <= count.hour < exemption.until
}

// The latest finding says which service is at fault. That service pays, unless it has an exemption.
fn charge_for(catalog: Catalog, count: Count, now: Moment) -> Charge {
  claim result.count == count and is_justified(catalog, result, now)

  blame = catalog.account(count.service).blames
    .last_where(each => each.found_at <= now and each.covers(count.hour))
  at_fault = blame?.at_fault else count.service
  exemption = catalog.account(at_fault).exemptions
    .first_where(each => each.granted_at <= now and each.covers(count.hour))
  Charge {
    count,
    payer: if exemption is some(granted) { :exemption(granted.id) } else { :budget(at_fault) },
    incident: blame?.incident,
  }
}

// Every change to each service's budget, in order of time.
pub fn postings(catalog: Catalog) -> Map<Text, List<Posting>> {
  var by_budget = Map.of(catalog.accounts.keys(), name => (name, List<Posting>()))
  for _, account in catalog.accounts {
    for count in account.counts {
      if count.bad > 0 { post(edit by_budget, catalog, count) }
    }
  }

  for _, edit list in by_budget { list.sort_by(posting => posting.at) }
  by_budget
}

// Charges a count's failures when its hour ends, and moves them each time that their payer changes.
fn post(edit by_budget: Map<Text, List<Posting>>, catalog: Catalog, count: Count) {
  var previous: Payer? = none
  for at in decision_times(catalog, count) {
    payer = charge_for(catalog, count, at).payer
    if previous == payer { continue }
    if previous is some(:budget(name)) {
      by_budget[name].push(Posting { at, hour: count.hour, failures: -count.bad })
    }

    if payer is :budget(name) {
      by_budget[name].push(Posting { at, hour: count.hour, failures: count.bad })
    }

    previous = payer
  }
}

// The times at which a count's payer may be set or changed, in order.
fn decision_times(catalog: Catalog, count: Count) -> List<Moment> {
  account = catalog.account(count.service)
  counted_at = count.hour + 1h
  var times: List<Moment> = [counted_at]
  add_grant_times(edit times, account, count.hour)
  for blame in account.blames {
    if not blame.covers(count.hour) { continue }
    times.push(blame.found_at)
    add_grant_times(edit times, catalog.account(blame.at_fault), count.hour)
  }

  times.retain(at => at >= counted_at)
  times.sort()
  times
}

fn add_grant_times(edit times: List<Moment>, account: Account, hour: Hour) {
  for exemption in account.exemptions {
    if exemption.covers(hour) { times.push(exemption.granted_at) }
  }
}
