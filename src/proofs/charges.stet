// Why it's enough to look at a count's payer only at its decision times.
part of charges

// The times are in order, start when the count's hour ends, and miss no later decision about it.
spec fn are_decision_times(catalog: Catalog, count: Count, times: [Moment]) -> Bool {
  times.has(count.hour + 1h)
    and every at in times { count.hour + 1h <= at }
    and every j in 0..times.size {
      every i in 0..j { times[i] <= times[j] }
    }
    and catalog.accounts.get(count.service) is some(account)
    and has_grants(times, account, count)
    and every blame in account.blames { has_finding(catalog, times, blame, count) }
}

spec fn has_time(times: [Moment], at: Moment, count: Count) -> Bool {
  at < count.hour + 1h or times.has(at)
}

spec fn has_grants(times: [Moment], account: Account, count: Count) -> Bool {
  every each in account.exemptions {
    if is_excused(each, count, each.granted_at) { has_time(times, each.granted_at, count) }
  }
}

spec fn has_finding(catalog: Catalog, times: [Moment], blame: Blame, count: Count) -> Bool {
  if not is_found(blame, count, blame.found_at) { return true }
  has_time(times, blame.found_at, count)
    and catalog.accounts.get(blame.at_fault) is some(account)
    and has_grants(times, account, count)
}

// What a budget would owe for a count, if nothing were decided after the first `done` times.
spec fn owed_after(
  catalog: Catalog,
  name: Str,
  count: Count,
  span: Span,
  times: [Moment],
  done: Int,
) -> Int {
  last = times.get(done - 1) else return 0
  if span.has(count.hour) and pays(catalog, name, count, min(span.end, last)) {
    count.bad
  } else {
    0
  }
}

// Between two decision times, the payer doesn't change.
proof fn payer_stays(
  catalog: Catalog,
  name: Str,
  count: Count,
  times: [Moment],
  from: Moment,
  to: Moment,
) {
  require are_decision_times(catalog, count, times), count.hour + 1h <= from <= to
  require every at in times { at <= from or to < at }
  claim pays(catalog, name, count, from) == pays(catalog, name, count, to)
}

// From its time on, a decision charges the new payer and refunds the one before.
proof fn next_decision(catalog: Catalog, count: Count, times: [Moment], done: Int) {
  require are_decision_times(catalog, count, times), 0 <= done < times.size
  claim every name: Text {
    every span: Span {
      charge = if pays(catalog, name, count, times[done]) { count.bad } else { 0 }
      refund = if done > 0 and pays(catalog, name, count, times[done - 1]) { count.bad } else { 0 }
      owed_after(catalog, name, count, span, times, done + 1)
        == owed_after(catalog, name, count, span, times, done)
          + if span.has(count.hour) and times[done] <= span.end { charge - refund } else { 0 }
    }
  } by {
    // A span that ends before this decision still has the last one's payer.
    if done > 0 and times[done - 1] <= span.end < times[done] {
      payer_stays(catalog, name, count, times, times[done - 1], span.end)
    }
  }
}

proof fn after_all_decisions(catalog: Catalog, count: Count, times: [Moment]) {
  require are_decision_times(catalog, count, times)
  claim every name: Text {
    every span: Span {
      owed_after(catalog, name, count, span, times, times.size)
        == owed_for(catalog, name, count, span)
    }
  } by {
    // The last decision stands for good.
    if times[times.size - 1] <= span.end {
      payer_stays(catalog, name, count, times, times[times.size - 1], span.end)
    }
  }
}
