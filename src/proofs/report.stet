// Why a retired service stays only in a freeze, and why its history is true once it's cut short.
part of report

pub spec fn standing_after(history: [Change], hour: Hour) -> Standing {
  last_standing(history.filter(change => change.at <= hour))
}

// A history that's cut short is still true as far as it goes.
proof fn cut_is_true(history: [Change], catalog: Catalog, account: Account, end: Hour, cut: Hour) {
  require is_true_history(history, catalog, account, end), cut <= end

  spec kept = history.filter(change => change.at <= cut)
  claim is_true_history(kept, catalog, account, cut)
  claim every hour: Hour {
    if hour <= cut { standing_after(kept, hour) == standing_after(history, hour) }
  }

  prove every hour: Hour {
    if hour <= cut {
      kept.filter(change => change.at <= hour) == history.filter(change => change.at <= hour)
        and kept.filter(change => change.at < hour) == history.filter(change => change.at < hour)
    }
  } by {
    cut_keeps_earlier(history, cut, hour)
  }
}

proof fn cut_keeps_earlier(history: [Change], cut: Hour, hour: Hour) {
  require hour <= cut

  spec kept = history.filter(change => change.at <= cut)
  claim kept.filter(change => change.at <= hour) == history.filter(change => change.at <= hour)
  claim kept.filter(change => change.at < hour) == history.filter(change => change.at < hour)

  if history.size > 0 { cut_keeps_earlier(history[..history.size - 1], cut, hour) }
}

proof fn only_a_freeze_keeps(report: ServiceReport, catalog: Catalog, at: Hour) {
  require report.is_right(catalog, at), report.stays(at)
  claim report.is_frozen_if_retired(at)
}
