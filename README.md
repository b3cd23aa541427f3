# Error Budget Standing

A library and a small command that replay hourly request counts and incidents into each service's
rolling allowance for failure. They say which teams are in a release freeze, what each has to do to
leave it, and how soon it could. They also gate each release, and list those that broke a freeze.

    stet build
    tmp/main standing demo/records.json demo/counts.csv --at 2027-01-07T00:00:00Z

```text
Standings at 2027-01-07T00:00:00Z

team       service   standing  target  allowance  spent    used  hours with data
discovery  search    caution    99.5%      672.5    600   89.3%            46/48
platform   database  frozen    99.95%      480.3    730  152.0%            48/48
shop       checkout  normal     99.9%      383.2      0    0.0%            48/48

Team discovery: caution
Team platform: frozen until 2027-01-07T16:00:00Z at the earliest
  database froze at 2027-01-06T10:00:00Z. It has to:
    - bring its spending below 50% of its allowance
    - finish T-2 (from INC-1): Alert on replica lag
    It could thaw at 2027-01-07T16:00:00Z, with no more failures and 25,000 good requests an hour.
Team shop: normal
```

In place of `standing`, `history` lists every change of standing, and `charges` lists who pays for
each hour's failures, as CSV. `--at` defaults to now. The exit code is 0 for a report, even of a
freeze, 1 for invalid records, 2 for a wrong option or an unreadable file, and 3 if output was lost.
[`gate`](#releases) exits with 4 for a release that's blocked. Giving `--service`, `--task` or `--at`
twice is a wrong option.

## The rules
A service's **requests** are its good ones and the failures charged to it, over its window. Its
**allowance** is the share of those that its target lets fail. It's judged at the end of each hour:

- **frozen** once it has spent more than its allowance. The freeze lifts when spending is below
  `exit_below`, its required tasks are done, and both the latest hour and `min_coverage` of the
  window have counts.
- **caution** if it has spent more than `caution_above`, or has less than `min_coverage`.
- **normal** otherwise, except that an hour without a count never improves a standing.

Coverage leaves out the hours before a service's first count. A row of 0 good and 0 bad is an hour
without data, just as if it were left out, so it isn't a count or a first count in these rules. A
service that's often idle needs a lower `min_coverage`.

A team stands where its worst service does. An hour's failures are charged to the service that the
latest finding blames, or with no finding to the one that had them. If that service has an exemption
for the hour, they're charged to the exemption instead. [NOTES.md](NOTES.md) has the finer points.

An outside vendor has to be listed as a service before it can be blamed. **List a vendor in a team of
its own.** With no counts it has no allowance, so one failure freezes it, and it can't thaw.

`standing` also warns of two things, which change no standing and no charge:

```text
  web has no data for 60 hours of INC-1.
  web has had INC-1 open since 2027-01-31T00:00:00Z.
```

The first counts an incident's hours without data in its own service's window, including any before
the first count, whatever findings or exemptions there are. The second is for an incident that has
begun by the report's time, and has no `until` or a later one. Warnings come last under the service's
team, in order of service and then of incident id as text.

## Releases
`gate RECORDS COUNTS --service NAME [--task ID] [--emergency] [--at TIME]` judges a release that would
ship at TIME, after all those recorded at or before TIME. It prints the verdict, and then each reason
for a hold. An unknown NAME or ID is a wrong option, and so is a service that's retired by TIME. A
pipeline should ship only on exit code 0.

    tmp/main gate demo/records.json demo/counts.csv --service database --task T-2 --at 2027-01-07T00:00:00Z

```text
fix T-2
  database is frozen until 2027-01-07T16:00:00Z at the earliest.
```

An earliest thaw is a best case, which assumes that counts keep coming. So under a frozen service's
line, `gate` adds whichever of these apply:

```text
    It has no recent data, and can't thaw without counts.
    It was frozen when it was retired, so it stays until it thaws.
```

The first is for a service with no data in its own `stale_after` hours, ending at the last whole hour.
The second applies from its `retired_at` on.

A release is **held** if its team is frozen at the last whole hour, or if its own service, even a new
one, has no data in the `stale_after` hours that end then. Its verdict is the first that fits:

1. `clear`: it isn't held. Caution holds nothing.
2. `emergency`: it's marked so, as a rollback or a security patch would be.
3. `fix`: it names a task, required or not, of any service of its team, and ships from that task's
   `opened_at` up to and including its `done_at`. So a deploy may close its own task.
4. `waived`: its team has an unused waiver in force. It uses up the one that expires first, and then
   the lowest id as text.
5. `blocked`.

Here tasks and waivers go by the exact time. A waiver is in force from `granted_at` until just before
`expires_at`.

`gate` stores nothing, so **a waiver is used up only once its release is recorded** in `releases`.
Until then, `gate` offers the same waiver to the next release too.

`releases RECORDS COUNTS [--at TIME]` lists the releases shipped at or before TIME, in order of
`shipped_at` and then of id as text, which is the order in which they take their turns. It's CSV, with
the columns `release,service,shipped_at,standing,verdict,by`. `standing` is the team's at that
release, and `by` is the task of a `fix` or the waiver of a `waived`. `blocked` is written `breach`,
and the exit code is still 0.

Counts don't say when they arrived, so **a count that's supplied late can change a listed verdict**.
A release that `gate` waived for missing data may then be listed as `clear`, which frees its waiver
for another.

## Retiring a service
Give a service that's been shut down a `retired_at`, and keep its counts and records. The hour that
ends then is the last for which it's judged. From that time on:

- `standing` leaves it out, and its team stands where the worst of its other services does, in `gate`
  and `releases` too. A team with none left is left out.
- `history` keeps its changes up to and including that time, with no line for the retirement.
- `gate` for it is a wrong option. Every command refuses records in which it has a release at or after
  that time, whatever `--at` is.
- It can't be blamed for another service's failures in an hour that starts then or later. Every command
  refuses an incident that covers such an hour and has a finding that blames it, whatever `--at` is, and
  even if a later finding replaces that one or the service is still frozen. So **give each incident
  that blames it an `until`,** or the next failure stops every command. Blame for earlier failures is
  accepted, however late it's found.

Retiring changes no charge, no other service's standing or figures, and no answer for an earlier time.
Stray later counts are still accepted. There are two exceptions to leaving it out:

- **Retiring doesn't lift a freeze.** A service that's frozen at its `retired_at` is still judged and
  listed, and holds its team, until it thaws in the usual way. It leaves at that hour. A thaw takes
  counts, so one that's shut down while it's frozen holds its team for good. **Keep a frozen service
  running until it thaws.**
- **`standing` still warns of its incidents,** until they've ended and their hours without data have
  left the window. If its team is left out, they come last, under `Teams with no service left:`.

## The input
Counts are CSV with the columns `service,hour,good,bad`, in any order. `hour` is when the hour
starts. Leave out an hour that has no data. Records are JSON, as in
[demo/records.json](demo/records.json):

| List | Fields, with optional ones in brackets |
|-|-|
| `services` | `name`, `team`, [`retired_at`], `policy` |
| a `policy` | `target` (%), [`window_days`: 28], [`caution_above`: 75], [`exit_below`: 50], [`min_coverage`: 90], [`stale_after`: 3] |
| `incidents` | `id`, `service`, `from`, [`until`], [`findings`, each with `at_fault` and `found_at`] |
| `exemptions` | `id`, `service`, `from`, `until`, `granted_at`, `reason` |
| `tasks` | `id`, `service`, `title`, `opened_at`, [`done_at`], [`incident`], [`required`: true] |
| `releases` | `id`, `service`, `shipped_at`, [`task`], [`emergency`: false] |
| `waivers` | `id`, `team`, `granted_at`, `expires_at`, `reason` |

`target` is a percentage above 1 and below 100, such as 99.9, so a fraction such as 0.999 is refused.
`caution_above` and `exit_below` are whole percentages of the allowance, and `min_coverage` of the
window's hours. `stale_after` is 1 to 65,535 hours. Times are RFC 3339. `hour`, `from`, `until` and
`retired_at` have to be on the hour in UTC, and a period stops just before its `until`.

Supply every count since a service began, and not just its current window. Nothing is kept between
runs. The counts begin at the start of the earliest hour with data for any service. If a required task
was opened before then, and wasn't done by then, every command refuses the input, whatever `--at` is.
Trimmed counts can still forget a freeze that no such task marks, as when only one service's are
trimmed.

## The library
Only src/main.stet reads files or the clock. From a module beside it:

```stet
import ./catalog { Catalog }
import ./records { Time }
import ./report { Report }

pub fn frozen_teams(records_json: Str, counts_csv: Str, now: Time) -> List<Text> {
  catalog = Catalog(records.parse_records(records_json), records.parse_counts(counts_csv))
  Report(catalog, now).teams.filter(team => team.standing == :frozen).map(team => team.name)
}
```

A `Report` also has each service's figures, history, thaw and warnings. A service that has left is in
its `retirements` instead, with the hour when it left, its history and its warnings.
`charges.ledger(catalog, now)` gives the charges. Both are as of the last whole hour.

`gate.decide(catalog, Proposal { service: "web", at: now })` gives a release's verdict and its holds,
and fails with `Unknown` for a service or a task that isn't recorded, or with `Retired`. Each frozen
service's hold is a `Freeze`, with its `earliest_thaw`, `has_recent_data` and `is_retired`.
`gate.rulings(catalog, now)` gives the recorded releases, each with its standing and verdict. A breach
is `:blocked` there.

## How sure it is
**Proved,** for any records and counts that `Catalog` accepts
- Each service is filed with all the counts, incidents, findings, exemptions and tasks that name it,
  and no others, except that no row of zeros is kept. None is skipped for naming an unknown service.
  No hour is counted twice.
- The counts don't begin while a required task is already open, and no release shipped at or after its
  service's `retired_at`.
- No finding blames a service for another's failures in an hour that starts at or after its
  `retired_at`. So the ledger never charges those to its budget or its exemptions.
- The ledger lists each count with failures once, when its hour has ended, with one payer. That's
  the service that the latest finding blames, or with no finding the one that had them, or a recorded
  exemption of that service for that hour. A budget never pays for an hour that it's exempt from. No
  finding or exemption is used before it's made.
- The budgets agree with the ledger. What a service has spent, in a `Report` and in each change of
  its history, is just the failures in its window that the ledger charged to it at that time. That
  holds for a window of any length, however late a finding or an exemption comes.
- Its good requests and its hours with data are just those of its counts in that window. So an hour
  without data earns nothing, and it never improves a standing.
- At every hour until it leaves, a service's standing is the one that [the rules](#the-rules) give for
  those figures. So a service that's below its target is frozen, and a freeze lifts exactly when
  spending is below `exit_below`, there's enough data, and no required task is open.
- A service leaves at the first hour, from its `retired_at` on, when it isn't frozen, and its history
  stops there. So none leaves early, or in a freeze.
- Every service that hasn't left is reported, under its own team, and no team is listed without one. A
  team stands where its worst remaining service does, and its earliest thaw is the last of its
  services'. No two teams' names differ only in case, outer spaces or how an accent is typed.
- A `Report` warns of every incident that's still open, or that has an hour without data in its
  service's window, and of no other. Each warning has the true start and number of hours.
- A freeze lifts at its earliest thaw if the tasks get done, no more failures are charged to the
  service, and every hour has as many good requests as the window's best, and at least one. Less
  traffic, more failures or gaps in the data can't lift it sooner, unless a charge is moved or exempted.
  Just the calculation is proved. That a `Report`, and so the gate, gives its result for the right
  window and time is only tested.
- Each release that has shipped is listed once, in its turn. Its standing is the one that a `Report`
  gives its team at that time, and its verdict is the one that [the rules](#releases) give after the
  releases before it. So a held release is let through only as an emergency, as a fix for a task of
  its team or by a waiver in force. No waiver is listed for two releases, and no emergency is blocked.
  A fix that ships just as its task is done is never a breach, and uses no waiver.
- The gate's verdict follows the same rules, after the releases that are listed by its time. Its
  holds are just the team's frozen services, each with its own thaw, and any missing data. Each frozen
  one says truly whether it has recent data, and whether it's retired. The verdict is `clear` exactly
  when there are no holds, and the gate fails just for an unknown service or task, or a retired service.

Each proof is about one set of records and counts, and not about what an earlier run said. A late count
can free a waiver that was used. Backdating a `retired_at`, or editing a service's team or policy, can
erase a freeze and its breaches.

The proofs begin after the files and options have been read, and stop at the library's answers, before
they're printed. They don't rule out a crash: an overflow, a refund of more than was charged, or asking
the library's `Report.team` for a team with no service left would stop the program.

**Only tested**
- Against a slow model, on random records that span days or months, with windows of up to 90 days:
  that later records, the order of the records and rows of zeros change nothing, that trimmed counts
  are refused only for an open task, that `standing` prints each warning once and in order, and that
  each earliest thaw in a `Report` is worked out for the right window and time.
- On the same random records: that each release's listed verdict is what the gate gives when all
  that's dated later is left out of the records and counts, and the order of the gate's holds.
- On those records, with and without a `retired_at`: that retiring a service changes no charge, no
  warning, no other service's standing or figures, and no answer for an earlier time. Also that blame
  for a retired service's earlier or own failures is accepted, and that a refusal names the right
  incident and service.
- By examples: which of several exemptions is charged, which incident a charge names, which steps
  the way out of a freeze lists, and the order of teams and services.
- Also by examples: that consistent records are accepted and inconsistent ones refused, reading the
  files and options, all that's printed, and the exit codes.

The claims stand beside the code, and their lemmas are in src/proofs/. A year of counts for 100
services takes about a second, and up to about 300 MB. So do `gate` and `releases`, with 50,000
releases and 5,000 waivers as well.
