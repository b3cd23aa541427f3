# Error Budget Standing

This program is for a company that has agreed to stop shipping features when its services fail too
often. Each service has a reliability target, which gives it a rolling allowance for failure. A team
whose service overspends that allowance is in a release freeze.

You supply hourly counts of good and bad requests, and records of incidents, exemptions and follow-up
tasks. The program replays them, and says which teams are frozen, what each has to do to thaw, and how
soon it could. It can also judge a release before it ships, and list the releases that broke a freeze.
It's a library with a small command, and it keeps nothing between runs.

## Try it
Run these from the project's top folder:

    stet build
    tmp/main standing demo/records.json demo/counts.csv --at 2027-01-07T00:00:00Z

```text
Standings at 2027-01-07T00:00:00Z

team       service   standing  target  allowance  spent    used  hours with data
discovery  search    caution    99.5%      672.5    600   89.3%            46/48
platform   database  frozen    99.95%      480.3    730  152.0%            48/48
shop       checkout  normal     99.9%      383.2      0    0.0%            48/48

Team discovery: caution
Team platform: frozen until 2027-01-07T16:00:00Z at the earliest
  database froze at 2027-01-06T10:00:00Z. It has to:
    - bring its spending below 50% of its allowance
    - finish T-2 (from INC-1): Alert on replica lag
    It could thaw at 2027-01-07T16:00:00Z, with no more failures and 25,000 good requests an hour.
Team shop: normal
```

Here checkout failed 730 requests in an incident, but the database was found to be at fault. So the
database pays for them, and its team is frozen.

Every command takes the same two files, and `--at`, which defaults to now.

| Command | What it does |
|-|-|
| `standing` | It shows each standing, and the way out of each freeze. |
| `history` | It lists every change of standing. |
| `charges` | It lists who pays for each hour's failures, as CSV. |
| `gate` | It [judges a release](#releases) before it ships. |
| `releases` | It lists each recorded release with its verdict, as CSV. |

The exit code is 0 for a report, even of a freeze, 1 for invalid records or counts, 2 for a wrong option
or an unreadable file, 3 if output was lost, and 4 if `gate` blocks a release. Giving `--service`,
`--task` or `--at` twice is a wrong option. Before you rely on the answers, read
[what to watch out for](#what-to-watch-out-for).

## The input
The counts are CSV with the columns `service,hour,good,bad`, and the rows may be in any order. `hour` is
when the hour starts. Leave out an hour that has no data. A row of 0 good and 0 bad is an hour without
data too, so the rules below don't take it for a count.

The records are JSON, as in [demo/records.json](demo/records.json):

| List | Fields, with optional ones in brackets |
|-|-|
| `services` | `name`, `team`, [`retired_at`], `policy` |
| a `policy` | `target` (%), [`window_days`: 28], [`caution_above`: 75], [`exit_below`: 50], [`min_coverage`: 90], [`stale_after`: 3] |
| `incidents` | `id`, `service`, `from`, [`until`], [`findings`, each with `at_fault` and `found_at`] |
| `exemptions` | `id`, `service`, `from`, `until`, `granted_at`, `reason` |
| `tasks` | `id`, `service`, `title`, `opened_at`, [`done_at`], [`incident`], [`required`: true] |
| `releases` | `id`, `service`, `shipped_at`, [`task`], [`emergency`: false] |
| `waivers` | `id`, `team`, `granted_at`, `expires_at`, `reason` |

`target` is a percentage above 1 and below 100, such as 99.9, so a fraction such as 0.999 is refused.
`caution_above` and `exit_below` are whole percentages of the allowance, and `min_coverage` is a whole
percentage of the window's hours. `stale_after` is 1 to 65,535 hours. Times are RFC 3339. `hour`,
`from`, `until` and `retired_at` have to be on the hour in UTC, and a period stops just before its
`until`.

Supply every count since a service began, and not just its current window. The counts begin at the start
of the earliest hour with data for any service. If a required task was opened before then, and wasn't
done by then, the counts look trimmed, and every command refuses them, whatever `--at` is.

## The rules
A service's **requests** are its good ones and the failures charged to it, over its window. Its
**allowance** is the share of those that its target lets fail. It's judged at the end of each hour:

- It's **frozen** once it has spent more than its allowance. The freeze lifts when spending is below
  `exit_below`, its required tasks are done, and both the latest hour and `min_coverage` of the
  window have counts. Coverage leaves out the hours before a service's first count.
- It's in **caution** if it has spent more than `caution_above`, or has less than `min_coverage`.
- Otherwise it's **normal**, except that an hour without a count never improves a standing.

A team stands where its worst service does. An hour's failures are charged to the service that the
latest finding blames, or with no finding to the one that had them. If that service has an exemption
for the hour, they're charged to the exemption instead.

The **earliest thaw** is a best case. It assumes that the tasks get done, nothing more fails, and every
hour has as many good requests as the window's best, and at least one.

`standing` also warns of two things, which change no standing and no charge:

```text
  web has no data for 60 hours of INC-1.
  web has had INC-1 open since 2027-01-31T00:00:00Z.
```

The first counts an incident's hours without data in its own service's window, including any before
the first count, whatever findings or exemptions there are. The second is for an incident that has
begun by the report's time, and has no `until` or a later one. These lines come last under the service's
team, in order of service and then of incident id as text.

[NOTES.md](NOTES.md) has the finer points.

## Releases
`gate RECORDS COUNTS --service NAME [--task ID] [--emergency] [--at TIME]` judges a release that would
ship at TIME, after all those recorded at or before TIME. It prints the verdict, and then each reason
for a hold. An unknown NAME or ID is a wrong option. A pipeline should ship only on exit code 0.

    tmp/main gate demo/records.json demo/counts.csv --service database --task T-2 --at 2027-01-07T00:00:00Z

```text
fix T-2
  database is frozen until 2027-01-07T16:00:00Z at the earliest.
```

A release is **held** if its team is frozen at the last whole hour, or if its own service, even a new
one, has no data in the `stale_after` hours that end then. Its verdict is the first that fits:

1. It's `clear` if it isn't held. Caution holds nothing.
2. It's an `emergency` if it's marked so, as a rollback or a security patch would be.
3. It's a `fix` if it names a task, required or not, of any service of its team, and ships from that
   task's `opened_at` up to and including its `done_at`. So a deploy may close its own task.
4. It's `waived` if its team has an unused waiver in force. It uses up the one that expires first, and
   then the lowest id as text.
5. Otherwise it's `blocked`.

Here tasks and waivers go by the exact time. A waiver is in force from `granted_at` until just before
`expires_at`.

An earliest thaw may never come, so under a frozen service's line, `gate` adds whichever of these apply:

```text
    It has no recent data, and can't thaw without counts.
    It was frozen when it was retired, so it stays until it thaws.
```

The first is for a service with no data in its own `stale_after` hours, ending at the last whole hour.
The second applies from its `retired_at` on.

`releases RECORDS COUNTS [--at TIME]` lists the releases shipped at or before TIME, in order of
`shipped_at` and then of id as text, which is the order in which they take their turns. Its columns are
`release,service,shipped_at,standing,verdict,by`. `standing` is the team's at that release, and `by` is
the task of a `fix` or the waiver of a `waived`. `blocked` is written `breach`, and the exit code is
still 0.

## Retiring a service
Give a service that's been shut down a `retired_at`, and keep its counts and records. The hour that
ends then is the last for which it's judged. From that time on:

- `standing` leaves it out, and its team stands where the worst of its other services does, in `gate`
  and `releases` too. A team with no remaining service is left out.
- `history` keeps its changes up to and including that time, with no line for the retirement.
- Asking `gate` about it is a wrong option. Every command refuses records in which it has a release at
  or after that time, whatever `--at` is.
- It can't be blamed for another service's failures in an hour that starts then or later. Every command
  refuses an incident that covers such an hour and has a finding that blames it, whatever `--at` is, and
  even if a later finding replaces that one or the service is still frozen. Blame for earlier failures
  is accepted, however late it's found.

Retiring changes no charge, no other service's standing or figures, and no answer for an earlier time.
Stray later counts are accepted. There are two exceptions to leaving it out:

- Retiring doesn't lift a freeze. A service that's frozen at its `retired_at` is still judged and
  listed, and holds its team, until it thaws in the usual way. It leaves at that hour.
- `standing` still warns of its incidents, until they've ended and their hours without data are out of
  the window. If its team is left out, they come last, under `Teams with no service left:`.

## What to watch out for
These can stop a release that should ship:

- **One team's invalid record makes every command exit 1,** even another team's `gate --emergency`.
- **Give an `until` to each incident that blames a service that you retire.** Otherwise the next failure
  that it covers makes the records invalid.
- **Keep a frozen service running until it thaws.** A thaw takes counts, so one that's shut down while
  it's frozen holds its team for good.
- **List an outside vendor in a team of its own.** It has to be listed as a service before it can be
  blamed. With no counts it has no allowance, so one failure freezes it, and it can't thaw.
- **A service that's often idle needs a lower `min_coverage`,** or it may never thaw.
- **Thousands of unclosed incidents over several years can make `gate` take minutes.**

These can let through a release that should be held:

- **A misspelled team hides a freeze,** since it's taken for another team. Only names that differ just
  in case, outer spaces or how an accent is typed are refused.
- **A counts file that's cut short can hide a freeze.** It needn't end with a line break, so even a last
  number that's cut off is read as it stands.
- **Trimmed counts can forget a freeze** that no open required task marks, as when only one service's
  are trimmed. One misdated early row defeats the refusal of trimmed counts altogether.
- **An open incident that blames an exempt service leaves its own service normal** while every request
  fails. `standing` warns of the open incident, but `gate` doesn't.
- **A forgotten open task makes fixes in every later freeze** of its team, even if it's a retired
  service's.
- **A waiver is used up only once its release is recorded** in `releases`. `gate` stores nothing, so
  until then it offers the same waiver to the next release too.

These can change an answer that was already given:

- **A count that's supplied late can change a listed verdict,** since counts don't say when they
  arrived. A release that `gate` waived for missing data may then be listed as `clear`, which frees its
  waiver for another.
- **Editing a service can erase a freeze and its breaches.** Its team and policy have no dates, so
  changing either judges the past afresh, and so does backdating its `retired_at`.

## The library
Only modules in this project can import the library, and only src/main.stet reads files or the clock.
A module beside it can list the frozen teams like this:

```stet
import ./catalog { Catalog }
import ./records { Time }
import ./report { Report }

pub fn frozen_teams(records_json: Str, counts_csv: Str, now: Time) -> List<Text> {
  catalog = Catalog(records.parse_records(records_json), records.parse_counts(counts_csv))
  Report(catalog, now).teams.filter(team => team.standing == :frozen).map(team => team.name)
}
```

`Catalog` fails if the records and counts don't fit together. src/refusals.stet lists what it refuses,
in order.

A `Report` also has each service's figures, history, thaw and warnings. A service that has left the
standings is in its `retirements` instead, with the hour when it left, its history and its warnings.
`charges.ledger(catalog, now)` gives the charges. Both are as of the last whole hour.

`gate.decide(catalog, Proposal { service: "web", at: now })` gives a release's verdict and its holds,
and fails with `Unknown` for a service or a task that isn't recorded, or with `Retired`. Each frozen
service's hold is a `Freeze`, with its `earliest_thaw`, `has_recent_data` and `is_retired`.
`gate.rulings(catalog, now)` gives the recorded releases, each with its standing and verdict. A breach
is `:blocked` there.

## How sure it is
`stet prove --thorough` checks the proofs, and `stet test --thorough --scripts` runs the tests.

### What is proved
These hold for any records and counts that the library accepts.

- **No input is lost.** Each count with data, incident, finding, exemption and task is filed under the
  service that it names, and under no other.
- **Some misleading input is never accepted.** That's an hour that's counted twice, a count, incident,
  exemption or task of an unknown service, and team names that differ only in case, outer spaces or how
  an accent is typed. It's also counts that begin while a required task is open, a release of a retired
  service, and blame of a retired service for another's later failures.
- **Each failure has exactly one payer,** once its hour has ended, and it's the one that
  [the rules](#the-rules) give. No finding or exemption is used before it's made.
- **The figures are true.** What a service has spent is just the failures in its window that are charged
  to it at that time. Its good requests and hours with data are just those of its counts, so an hour
  without data earns nothing.
- **Every standing follows the rules, at every hour.** So a service that's below its target is frozen,
  a freeze lifts exactly when the rules say, and an hour without data never improves a standing.
- **No service drops out of sight.** Each is reported under its own team until the first hour when it's
  retired and isn't frozen. A team stands where its worst remaining service does, and thaws with its last.
- **The warnings are right.** A report warns of just the incidents that are open or have hours without
  data in the window, with their true starts and numbers of hours.
- **The earliest thaw is calculated correctly.** The best case lifts the freeze at that hour. Less
  traffic, more failures or gaps can't lift it sooner, unless a charge is moved or exempted.
- **Every verdict follows [the rules for releases](#releases).** Each release that has shipped is listed
  once, in its turn, with the standing that a report gives its team at that time. No waiver is listed
  for two releases, and no emergency is blocked.
- **The gate gives the true reasons.** Its holds are just the team's frozen services and any missing
  data, and it says `clear` exactly when there are none. It says truly whether each frozen service has
  recent data or is retired, and it fails just for an unknown service or task, or a retired service.

Each proof is about one set of records and counts, and not about what an earlier run said. The proofs
begin after the files and options have been read, and stop before the answers are printed. They don't
rule out a crash. An overflow, a refund of more than was charged, or asking the library's `Report.team`
for a team with no remaining service would stop the program.

### What is only tested
Random records that span days or months, with windows of up to 90 days, are used to test these:

- The answers agree with a slow, separately written model. That includes the order of the warnings and
  of the gate's holds.
- Later records, the order of the records and rows of zeros change nothing. Each listed verdict is what
  the gate gave from what was known as the release shipped.
- Each earliest thaw that a report or the gate gives is calculated for the right window and time.
- Retiring a service changes no charge, no warning, no other service and no answer for an earlier time.
- Trimmed counts and blame of a retired service are refused only when the rules say so.

Examples are used to test these:

- Consistent records are accepted, and inconsistent ones get the right refusal, even if several apply.
- A charge names the right exemption and incident, a freeze's way out lists the right steps, and teams
  and services are in order.
- The files and options are read correctly, and the printed text and the exit codes are right.

A year of counts for 100 services takes about a second, and up to about 300 MB. So do `gate` and
`releases`, with 50,000 releases and 5,000 waivers as well. The scripts in test/ run inputs of that size.

The claims stand beside the code, and their lemmas are in src/proofs/. Each command's tests are in
src/commands/, and the random ones are in src/model.tests and src/properties.tests.
