# Notes

## Open questions
- May a finding give a retired service back its own stray failures, after an earlier finding moved them to another service? That moves failures to a service that was already retired, but only blame of *another* service is to be refused. So it's accepted, and the charge ends up where it would be with no finding.

## Rules that must always hold
1. Each failed request is charged to exactly one budget, or to a recorded exemption.
2. A service that has overspent its allowance is frozen, and so is its team.
3. A freeze lifts only when the budget has recovered past the exit threshold and the required follow-up tasks are done.
4. An hour without data earns no allowance, and never improves a standing.
5. A standing depends only on what was known at the time, and not on the order of the records.
6. A freeze never lifts before the earliest thaw that was reported, unless a charge is moved or exempted, past counts are amended, or traffic beats the window's best hour.
7. A row with no requests never changes a standing, a figure or a thaw.
8. No report is given from counts that begin while a required task was already open.
9. `standing` names every incident that's still open, or that has an hour without data in its service's window.
10. A held release is let through only as an emergency, for a task of its team that's open or is done at that very moment, or by a waiver in force.
11. No waiver lets two recorded releases through.
12. Each release is listed with the verdict that `gate` would have given just as it shipped. Nothing dated later changes it.
13. Where the records are accepted, retiring a service changes no charge, and no answer for an earlier time.
14. Retiring a service changes no other service's standing or figures.
15. No finding moves one service's failures to another that was already retired when they happened.
16. When a frozen service has no recent data or is retired, the gate says so.
17. Marking a task done at the moment when its fix ships never turns that release into a breach, or makes it use a waiver.

## Other rules
- Spending exactly the allowance meets the target, and doesn't freeze. Each threshold has to be passed, not just reached.
- A bad enough hour goes straight from normal to frozen. The allowance comes from the requests so far, so a new service has little to spend.
- A service starts in caution. Its coverage is measured from its first count, until that leaves the window. So a dependency that was frozen before it had any count can thaw on one good request.
- A freeze lifts only with counts for the latest hour and for `min_coverage` of the window, so that switching off the monitoring can't wait it out.
- A row of 0 good and 0 bad is still refused for a repeated hour or an unknown service.
- A window with no good requests never lifts a freeze.
- Missing hours can bring on a freeze, since good hours leave the window and none replace them.
- A count is taken as known when its hour ends, so one that's supplied late does change the replayed history.
- A finding, an exemption or a task's opening or completion takes effect at the first whole hour at or after its time.
- A late finding or exemption doesn't rewrite the past. It moves the charge from the time of the decision, and a freeze that had already begun has to be left in the usual way.
- A finding moves all of the service's failures in the incident's hours. They age from when they failed, and add to the dependency's own.
- If those hours have already left the dependency's window, the first service is still refunded and the ledger names the dependency, but its standing doesn't feel the charge.
- A later incident doesn't end one that has no `until`, whose finding goes on moving the service's failures.
- Blame isn't passed along a chain of incidents: if web's blames api, and api's blames db, api pays for web's failures. To move a charge again, or back, add a later finding. Any listed service can be blamed, and an outside vendor has to be listed as one.
- An exemption excuses one service's budget. If a finding moves the charge to a service with no exemption, that service pays. Of overlapping exemptions the first granted is charged, and then the lowest id.
- Good requests in an exempt hour still count. Failures that are moved or exempt earn their service no allowance.
- A task holds the freeze of the service that it names, wherever its incident's charge goes. An open task never starts a freeze.
- Only required tasks that have been opened hold a freeze, so it can lift though nobody recorded one.
- The earliest thaw assumes that no future hour is better than the best one in the window.
- The whole input is refused, even for a record dated after the report, if it has an unknown JSON field, a repeated name or id, two counts for one service and hour, a name that isn't recorded, an empty period, a finding before its incident, a task done before it was opened, a waiver that doesn't expire after it's granted, or findings made at the same time that blame different services for the same failures.
- It's also refused if two teams' names differ only in case, in spaces at either end, or in how an accent is typed.
- Blame for failures since the blamed service retired is refused even if they're exempt. Of several such incidents, the refusal names the first by its service, then by `found_at`, and then by id.
- If several required tasks were open when the counts begin, the refusal names the oldest, and then the lowest id. If no hour has data, no task is refused.
- A count's `hour`, a `found_at`, a `granted_at`, an `expires_at`, a `shipped_at` and the time of a `Report` or a gate are in the years 0 to 9999, in UTC.
- A target has up to four decimal places, and whatever is wrong with one, the message says that it's a percentage. A window is 1 to 65,535 days.
- The printed allowance is rounded down and the share used is rounded up, to a tenth. Decisions use exact values. A thaw after the year 9999 is printed as that year's last moment, and an incident's start before the year 0 with a sign and six digits for its year.
- In the CSV from `charges` and `releases`, a name that a spreadsheet would run as a formula gets a `'` in front.
- A waiver's team has to be spelled just as a service spells it, and its reason can't be blank.
- A release may name any recorded task. One that isn't opened yet, was done earlier, or is another team's, just doesn't make it a fix.
- Releases, tasks and waivers are timed to the microsecond, and anything finer is dropped. `shipped_at` is printed in UTC, with any fraction of a second.
- A service's team and policy have no dates, so editing either judges past releases afresh. A new service is in caution until its first count, so its team's earlier releases are listed with that standing at best.
- A service that freezes in the hour that ends at its `retired_at` stays too. The thaw of a service that stayed is its last line in `history`, and it's left out from that hour on.
- A `retired_at` may be in the past. Its team's releases since then are judged afresh, and a freeze that began after it never happened.
- A retired service can still be blamed for earlier failures, or for its own, and `charges` names its budget, but once it has left no standing feels the charge. Its open tasks still make its team's releases fixes, and a team with no service left may still have waivers.
- `gate` refuses a retired service even for an emergency, or while it's still frozen. It says so ahead of an unknown `--task`.
- `stale_after` may be longer than the window. A count for the hour that's still running isn't recent data.
- Invalid records exit 1 even if `--service` or `--task` is unknown too, and lost output exits 3 whatever the verdict.
- The counts needn't end with a line break, so a file that's cut off inside its last number is read as it stands.
- Only modules in this project can import the library.
