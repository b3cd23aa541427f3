// Who pays for each failed request.
part proofs/charges

import ./account { Account, Blame }
import ./catalog { Catalog }
import ./records { Count, Exemption, Hour, Name, Span }

pub type Payer = budget(Name) | exemption(Name)

// All of a count's failures go to one payer. `incident` is the one whose finding chose it.
pub data Charge { count: Count, payer: Payer, incident: Name? }

// A change to what a budget has spent in `hour`. It takes effect at `at`, and is negative for a
// refund.
pub data Posting { at: Moment, hour: Hour, failures: Int } where hour + 1h <= at

// The charges, by service and then by hour. Like a Report, they're as of the last whole hour.
pub fn ledger(catalog: Catalog, now: Moment) -> List<Charge> {
  spec hour = now.round_down(1h)

  // No failure is left out, and none is charged twice.
  claim result.map(charge => charge.count)
    == catalog.accounts.values()
      .flat_map(account => account.counts)
      .filter(count => count.bad > 0 and count.hour + 1h <= hour)
  claim every charge in result { is_justified(catalog, charge, hour) }

  // The ledger names a budget exactly when that one pays, by the same rule as `postings`.
  claim every charge in result {
    every name: Text {
      (charge.payer is :budget(payer) and payer == name) == pays(catalog, name, charge.count, hour)
    }
  }

  // No service answers for failures that another had after it was retired.
  claim every charge in result { spares_retired(catalog, charge.count, hour) }

  at = now.round_down(1h)
  counts = catalog.accounts.values().flat_map(account => account.counts)
  prove every count in counts { count.bad == 0 or spares_retired(catalog, count, hour) }
  counts
    .filter(count => count.bad > 0 and count.hour + 1h <= at)
    .map(count => charge_for(catalog, count, at))
}

// Whether records that were known at `now` allow this payer.
pub spec fn is_justified(catalog: Catalog, charge: Charge, now: Moment) -> Bool {
  match charge.payer {
    :budget(name) => is_answerable(catalog, name, charge.count, now)
      and catalog.accounts.get(name) is some(account)
      and not account.exemptions.any(each => is_excused(each, charge.count, now))
    :exemption(id) => any name, account in catalog.accounts {
      is_answerable(catalog, name, charge.count, now)
        and account.exemptions.any(each => each.id == id and is_excused(each, charge.count, now))
    }
  }
}

// A service answers for the failures that the latest finding blames on it, and for its own that no
// finding covers.
pub spec fn is_answerable(catalog: Catalog, name: Str, count: Count, now: Moment) -> Bool {
  failing = catalog.accounts.get(count.service) else return false
  if failing.blames.any(blame => is_found(blame, count, now)) {
    failing.blames.any(blame => {
      is_found(blame, count, now)
        and blame.at_fault == name
        and not failing.blames.any(
          other => is_found(other, count, now) and other.found_at > blame.found_at
        )
    })
  } else {
    name == count.service
  }
}

pub spec fn spares_retired(catalog: Catalog, count: Count, now: Moment) -> Bool {
  every name, account in catalog.accounts {
    if name != count.service and account.service.is_retired(count.hour) {
      not is_answerable(catalog, name, count, now)
    }
  }
}

pub spec fn is_found(blame: Blame, count: Count, now: Moment) -> Bool {
  blame.found_at <= now
    and blame.period.from <= count.hour
    and not (blame.period.until is some(end) and end <= count.hour)
}

pub spec fn is_excused(exemption: Exemption, count: Count, now: Moment) -> Bool {
  exemption.granted_at <= now and exemption.from <= count.hour < exemption.until
}

// Whether a count's failures are on this budget at `now`.
pub spec fn pays(catalog: Catalog, name: Str, count: Count, now: Moment) -> Bool {
  count.hour + 1h <= now
    and is_at_fault(catalog, name, count, now)
    and catalog.accounts.get(name) is some(account)
    and not account.exemptions.any(each => is_excused(each, count, now))
}

pub spec fn is_at_fault(catalog: Catalog, name: Str, count: Count, now: Moment) -> Bool {
  failing = catalog.accounts.get(count.service) else return false
  latest = failing.blames.find_last_where(blame => is_found(blame, count, now))
  if latest is some(at) { name == failing.blames[at].at_fault } else { name == count.service }
}

// The failures of a span's hours that are on this budget at its end, whichever service had them.
pub spec fn owed(catalog: Catalog, name: Str, span: Span) -> Int {
  catalog.accounts.entry_list().sum(entry => owed_for_all(catalog, name, entry.value.counts, span))
}

pub spec fn owed_for_all(catalog: Catalog, name: Str, counts: [Count], span: Span) -> Int {
  counts.sum(count => owed_for(catalog, name, count, span))
}

pub spec fn owed_for(catalog: Catalog, name: Str, count: Count, span: Span) -> Int {
  if span.has(count.hour) and pays(catalog, name, count, span.end) { count.bad } else { 0 }
}

// What has been posted for a span's hours by its end.
pub spec fn posted(list: [Posting], span: Span) -> Int {
  list.sum(each => if span.has(each.hour) and each.at <= span.end { each.failures } else { 0 })
}

pub spec fn are_in_order(list: [Posting]) -> Bool {
  every j in 0..list.size {
    every i in 0..j { list[i].at <= list[j].at }
  }
}

// The latest finding says which service is at fault. That service pays, unless it has an exemption.
fn charge_for(catalog: Catalog, count: Count, now: Moment) -> Charge {
  claim result.count == count and is_justified(catalog, result, now)
  claim if count.hour + 1h <= now {
    every name: Text {
      (result.payer is :budget(payer) and payer == name) == pays(catalog, name, count, now)
    }
  }

  blame = catalog.account(count.service).blames
    .last_where(each => each.found_at <= now and each.period.covers(count.hour))
  at_fault = blame?.at_fault else count.service
  exemption = catalog.account(at_fault).exemptions
    .first_where(each => each.granted_at <= now and each.covers(count.hour))
  Charge {
    count,
    payer: if exemption is some(granted) { :exemption(granted.id) } else { :budget(at_fault) },
    incident: blame?.incident,
  }
}

// Every change to each service's budget, in order of time.
pub fn postings(catalog: Catalog) -> Map<Text, List<Posting>> {
  // At any time, and over any window, a budget has spent just the failures that it pays for.
  claim every name, list in result {
    every span: Span { posted(list, span) == owed(catalog, name, span) }
  }

  claim every _, list in result { are_in_order(list) }

  var by_budget = Map.of(catalog.accounts.keys(), name => (name, List<Posting>()))
  spec var done = 0
  for _, account in catalog.accounts {
    invariant 0 <= done <= catalog.accounts.size
      and identical(_rest.entry_list(), catalog.accounts.entry_list()[done..])
    invariant every name, list in by_budget {
      every span: Span {
        posted(list, span) == catalog.accounts.entry_list()[..done]
          .sum(entry => owed_for_all(catalog, name, entry.value.counts, span))
      }
    }

    post_all(edit by_budget, catalog, account.counts)
    spec done += 1
  }

  for _, edit list in by_budget { list.sort_by(posting => posting.at) }
  by_budget
}

fn post_all(edit by_budget: Map<Text, List<Posting>>, catalog: Catalog, counts: [Count]) {
  claim every name, list in by_budget {
    (old by_budget).get(name) is some(before) and every span: Span {
      posted(list, span) == posted(before, span) + owed_for_all(catalog, name, counts, span)
    }
  }

  for at, count in counts {
    invariant every name, list in by_budget {
      (old by_budget).get(name) is some(before) and every span: Span {
        posted(list, span) == posted(before, span) + owed_for_all(catalog, name, counts[..at], span)
      }
    }

    if count.bad > 0 { post(edit by_budget, catalog, count) }
  }
}

// Charges a count's failures when its hour ends, and moves them each time that their payer changes.
fn post(edit by_budget: Map<Text, List<Posting>>, catalog: Catalog, count: Count) {
  claim every name, list in by_budget {
    (old by_budget).get(name) is some(before) and every span: Span {
      posted(list, span) == posted(before, span) + owed_for(catalog, name, count, span)
    }
  }

  times = decision_times(catalog, count)
  var previous: Payer? = none
  for index, at in times {
    invariant every name: Text {
      (previous is some(:budget(payer)) and payer == name)
        == (index > 0 and pays(catalog, name, count, times[index - 1]))
    }

    invariant every name, list in by_budget {
      (old by_budget).get(name) is some(before) and every span: Span {
        posted(list, span)
          == posted(before, span) + owed_after(catalog, name, count, span, times, index)
      }
    }

    proof next_decision(catalog, count, times, index)
    payer = charge_for(catalog, count, at).payer
    if previous == payer { continue }
    if previous is some(:budget(name)) {
      by_budget[name].push(Posting { at, hour: count.hour, failures: -count.bad })
    }

    if payer is :budget(name) {
      by_budget[name].push(Posting { at, hour: count.hour, failures: count.bad })
    }

    previous = payer
  }

  proof after_all_decisions(catalog, count, times)
}

// The times at which a count's payer may be set or changed, in order.
fn decision_times(catalog: Catalog, count: Count) -> List<Moment> {
  claim are_decision_times(catalog, count, result)

  account = catalog.account(count.service)
  counted_at = count.hour + 1h
  var times: List<Moment> = [counted_at]
  add_grant_times(edit times, account, count.hour)
  for index, blame in account.blames {
    invariant times.has(counted_at) and has_grants(times, account, count)
    invariant every each in account.blames[..index] { has_finding(catalog, times, each, count) }

    if not blame.period.covers(count.hour) { continue }
    times.push(blame.found_at)
    add_grant_times(edit times, catalog.account(blame.at_fault), count.hour)
  }

  times.retain(at => at >= counted_at)
  times.sort()
  times
}

fn add_grant_times(edit times: List<Moment>, account: Account, hour: Hour) {
  claim every at in old times { times.has(at) }
  claim every each in account.exemptions {
    if each.from <= hour < each.until { times.has(each.granted_at) }
  }

  for exemption in account.exemptions {
    if exemption.covers(hour) { times.push(exemption.granted_at) }
  }
}
