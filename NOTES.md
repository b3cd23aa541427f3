# Notes

## Rules that must always hold
1. Each failed request is charged to exactly one budget, or to a recorded exemption.
2. A service that has overspent its allowance is frozen, and so is its team.
3. A freeze lifts only when the budget has recovered past the exit threshold and the required follow-up tasks are done.
4. An hour without data earns no allowance, and never improves a standing. A row with no requests is such an hour, so it never changes a standing, a figure or a thaw.
5. A standing depends only on what was known at the time, and not on the order of the records.
6. A freeze never lifts before the earliest thaw that was reported, unless a charge is moved or exempted, past counts are amended, or traffic beats the window's best hour.
7. No report is given from counts that begin while a required task was already open.
8. `standing` names every incident that's still open, or that has an hour without data in its service's window.
9. A held release is let through only as an emergency, as a fix for a task of its team, or by a waiver in force. The task has to be open or done at that very moment, so marking it done as its fix ships never makes a breach or uses a waiver.
10. No waiver lets two recorded releases through.
11. Each release is listed with the verdict that `gate` would have given just as it shipped. Nothing dated later changes it.
12. Where the records are accepted, retiring a service changes no charge, no other service's standing or figures, and no answer for an earlier time.
13. No finding moves one service's failures to another that was already retired when they happened.
14. When a frozen service has no recent data or is retired, the gate says so.

## Other rules

### Standings
- A service is in caution until its first count, so its team's earlier releases are listed with that standing at best. A bad enough hour goes straight from normal to frozen.
- A window with no good requests never lifts a freeze, but a dependency that was frozen before it had any count can thaw on one good request.
- Missing hours can bring on a freeze, since good hours leave the window and none replace them.
- A count is taken as known when its hour ends, so one that's supplied late changes the replayed history.
- A finding, an exemption or a task's opening or completion takes effect at the first whole hour at or after its time.
- A required task holds the freeze of the service that it names, wherever its incident's charge goes, and only once it's been opened. It never starts a freeze, and a freeze can lift though nobody recorded one.

### Charges
- A late finding or exemption doesn't rewrite the past. It moves the charge from the time of the decision, and a freeze that had already begun has to lift in the usual way.
- A finding moves all of the service's failures in the incident's hours. They age from when they failed, and add to the dependency's own. If those hours are already out of the dependency's window, the first service is refunded and the ledger names the dependency, but its standing doesn't feel the charge.
- A later incident doesn't end one that has no `until`, whose finding goes on moving the service's failures.
- Blame isn't passed along a chain of incidents: if web's blames api, and api's blames db, api pays for web's failures. To move a charge again, or back, add a later finding.
- Of overlapping exemptions, the first granted is charged, and then the lowest id.
- Good requests in an exempt hour count. Failures that are moved or exempt earn their service no allowance.

### Releases
- A release may name any recorded task, even one that doesn't make it a fix.
- Releases, tasks and waivers are timed to the microsecond, and anything finer is dropped.
- `stale_after` may be longer than the window.

### Retirement
- A service that freezes in the hour that ends at its `retired_at` stays too. The thaw of a service that stayed is its last line in `history`.
- A retired service can be blamed for its own failures, so a later finding may give it back those that an earlier one moved away. `charges` names its budget for what it's blamed for, but once it has left the standings, none of them feels the charge.
- `gate` refuses a retired service even for an emergency, or while it's still frozen. It says so ahead of an unknown `--task`.

### Refusals
- The whole input is refused, even for a record dated after the report, if it has an unknown JSON field, a repeated name or id, two counts for one service and hour, a name that isn't recorded, an empty period, a finding before its incident, a task done before it was opened, a waiver that doesn't expire after it's granted, or findings made at the same time that blame different services for the same failures. A row of 0 good and 0 bad is checked like any other.
- A waiver's team has to be spelled just as a service spells it, even if that service is retired, and its reason can't be blank.
- Blame for failures since the blamed service retired is refused even if they're exempt. Of several such incidents, the refusal names the first by its service, then by `found_at`, and then by id.
- If several required tasks were open when the counts begin, the refusal names the oldest, and then the lowest id. If no hour has data, no task is refused.
- A count's `hour`, a `retired_at`, a `found_at`, a `granted_at`, an `expires_at`, a `shipped_at` and the time of a `Report` or a gate are in the years 0 to 9999, in UTC.
- A target has up to four decimal places, and whatever is wrong with one, the message says that it's a percentage. A window is 1 to 65,535 days.
- Invalid records exit 1 even if `--service` or `--task` is unknown too, and lost output exits 3 whatever the verdict.

### Printing
- The allowance is rounded down and the share used is rounded up, to a tenth. Decisions use exact values.
- `shipped_at` is printed in UTC, with any fraction of a second. A thaw after the year 9999 is printed as that year's last moment, and an incident's start before the year 0 with a sign and six digits for its year.
- In the CSV from `charges` and `releases`, a name that a spreadsheet would run as a formula gets a `'` in front.
