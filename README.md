# Error Budget Standing

A library and a small command that replay hourly request counts and incidents into each service's
rolling allowance for failure. They say which teams are in a release freeze, what each has to do to
leave it, and how soon it could.

    stet build
    tmp/main standing demo/records.json demo/counts.csv --at 2027-01-07T00:00:00Z

```text
Standings at 2027-01-07T00:00:00Z

team       service   standing  target  allowance  spent    used  hours with data
discovery  search    caution    99.5%      672.5    600   89.3%            46/48
platform   database  frozen    99.95%      480.3    730  152.0%            48/48
shop       checkout  normal     99.9%      383.2      0    0.0%            48/48

Team discovery: caution
Team platform: frozen until 2027-01-07T16:00:00Z at the earliest
  database froze at 2027-01-06T10:00:00Z. It has to:
    - bring its spending below 50% of its allowance
    - finish T-2 (from INC-1): Alert on replica lag
    It could thaw at 2027-01-07T16:00:00Z, with no more failures and 25,000 good requests an hour.
Team shop: normal
```

In place of `standing`, `history` lists every change of standing, and `charges` lists who pays for
each hour's failures, as CSV. `--at` defaults to now. The exit code is 0 for a report, even of a
freeze, 1 for invalid records, 2 for a wrong option or an unreadable file, and 3 if output was lost.

## The rules
A service's **requests** are its good ones and the failures charged to it, over its window. Its
**allowance** is the share of those that its target lets fail. It's judged at the end of each hour:

- **frozen** once it has spent more than its allowance. The freeze lifts when spending is below
  `exit_below`, its required tasks are done, and both the latest hour and `min_coverage` of the
  window have counts.
- **caution** if it has spent more than `caution_above`, or has less than `min_coverage`.
- **normal** otherwise, except that an hour without a count never improves a standing.

A team stands where its worst service does. An hour's failures are charged to the service that the
latest finding blames, or with no finding to the one that had them. If that service has an exemption
for the hour, they're charged to the exemption instead. [NOTES.md](NOTES.md) has the finer points.

## The input
Counts are CSV with the columns `service,hour,good,bad`, in any order. `hour` is when the hour
starts. Leave out an hour that has no data. Records are JSON, as in
[demo/records.json](demo/records.json):

| List | Fields, with optional ones in brackets |
|-|-|
| `services` | `name`, `team`, `policy` |
| a `policy` | `target` (%), [`window_days`: 28], [`caution_above`: 75], [`exit_below`: 50], [`min_coverage`: 90] |
| `incidents` | `id`, `service`, `from`, [`until`], [`findings`, each with `at_fault` and `found_at`] |
| `exemptions` | `id`, `service`, `from`, `until`, `granted_at`, `reason` |
| `tasks` | `id`, `service`, `title`, `opened_at`, [`done_at`], [`incident`], [`required`: true] |

`caution_above` and `exit_below` are whole percentages of the allowance, and `min_coverage` of the
window's hours. Times are RFC 3339. `hour`, `from` and `until` have to be on the hour in UTC, and a
period stops just before its `until`.

## The library
Only src/main.stet reads files or the clock. From a module beside it:

```stet
import ./catalog { Catalog }
import ./records
import ./report { Report }

pub fn frozen_teams(records_json: Str, counts_csv: Str, now: Moment) -> List<Text> {
  catalog = Catalog(records.parse_records(records_json), records.parse_counts(counts_csv))
  Report(catalog, now).teams.filter(team => team.standing == :frozen).map(team => team.name)
}
```

A `Report` also has each service's figures, history and thaw. `charges.ledger(catalog, now)` gives
the charges.

## How sure it is
**Proved**
- The ledger lists each of the catalog's counts with failures once, when its hour has ended, with one
  payer. That's the service itself if no finding covers the hour, or else one that a finding blames,
  or a recorded exemption of that service for that hour. A budget never pays for an hour that it's
  exempt from. No finding or exemption is used before it's made.
- A service whose window is below its target is frozen, and a team is frozen exactly when one of its
  services is.
- Each thaw in a service's history has figures that are past the exit threshold, with enough data,
  and no required task open. Given such figures and no open task, the freeze does lift.
- The window's totals are the sums of its hours. An hour without data adds no good requests, and
  figures that lack the latest hour never improve a standing.

**Only tested,** by examples, and against a slow model on random records
- That no count or task is lost in filing, that the latest finding is the one that wins, and that
  services are grouped in the right teams.
- That the replay puts each count and each moved charge in the right window at the right hour, so
  that the figures above are the true ones and the budgets agree with the ledger.
- That later records, and the order of the records, change nothing.
- That the earliest thaw comes true in the best case, and that no worse future beats it.

Reading the files, refusing inconsistent records and printing are tested by examples alone. A year of
counts for 100 services takes about a second, and under 250 MB.
