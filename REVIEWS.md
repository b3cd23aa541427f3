# Reviews

## 2027-01-07, at 4ef7a62: no bug found

### What was tried
- All five commands against a separately written model, on 1,000 random sets of records with
  retirements, late findings, exemptions, gaps, waivers and tied releases. Every answer agreed.
- Odd times, numbers, ids and options, the years 0 and 9999, and the largest counts. Files that are
  empty, doubled, cut short, linked or piped, and output that can't be written.
- README.md's library example, from a separate caller.
- A year of 100 services with 50,000 releases: under 1 s for each command, and at most 296 MB, for
  `charges` with long names. With a nightly exemption for each service, `gate` takes 1 s on one
  year, and 13 s and 820 MB on five.

### For the owner to decide
Each of these was seen. The rules as written allow it, but it could hurt. Unless it says otherwise,
`web` and `old` are in team `shop`, with a target of 99, a window of 1 day, and 1,000 good requests an
hour from 2027-01-01T00:00Z.

1. **A service that's retired while frozen blocks its team for good.** `old`'s last count is 0 good
   and 500 bad at 09:00, as it shuts down, and its `retired_at` is 10:00. A year later,
   `gate --service web` still says `blocked`, with a thaw 22 hours ahead that never comes, and no word
   that `old` is retired. Exempting that hour afterwards doesn't help. The ticket says to leave `old`
   out, and SPEC.md that only recovery lifts a freeze. Which wins? NOTES.md asks this too.
2. **Editing a service erases a freeze and its breaches, with no warning.** In case 1, a release of
   `web` at 12:00 is `frozen,breach`. Move `retired_at` back to 09:00 and it's `normal,clear`, even
   with a required task open. Changing `old`'s team or lowering its target clears it too. Should those
   have dates?
3. **Blaming a service that has left lifts a freeze, and costs nobody.** `old` retires healthy at
   09:00. The next day at 06:00, `web` fails 5,000 requests and is `blocked`. Once a finding blames
   `old`, `web` is `clear`, and only `charges` shows why. A finding that comes after the hours have
   left the blamed service's window costs that service nothing either. Should a finding about hours
   after `retired_at` be refused, or warned of?
4. **A counts file that's cut short can open the gate.** If its last row ends in `1000,5000`, `web` is
   `blocked`. Cut to `1000,50`, it's `clear`. Losing the whole row does the same, until `stale_after`
   runs out. Should the file have to end with a line break?
5. **A forgotten task is a pass through every later freeze.** `old` left with the optional task T-1
   open. In `web`'s unrelated freeze, `gate --service web --task T-1` says `fix T-1` and exits 0.
   Should a retired service's tasks stop making fixes?
6. **A misspelled team hides a freeze.** With the frozen `old` in team `shpo`, `web` is `clear`.
   Should the records list the teams?
7. **The library's `Report.team` panics once a team's last service has left.** Its comment rules that
   call out, and no command makes it, but a caller that worked would stop at `retired_at`. Should it
   return none?

Also seen, and already settled by tickets: a late count changes a listed verdict and frees its waiver,
`gate` offers one waiver again until a release is recorded, trimming one service's counts forgets its
freeze, and a dependency that froze before its first count thaws on one good request.

## 2027-01-08, at 6708fb0: no bug found

This review looked where the one above didn't, and doesn't repeat its seven questions.

### What was tried
- 619 printed thaws, on 400 random sets of records, each played forward with its best future and with
  three worse ones. The best lifted the freeze at just that hour, and none lifted it sooner.
- 1,608 releases, each put to `gate` with only the counts known by then, and then recorded, with
  microseconds and in four time zones. `releases` agreed every time. So did `charges` and `standing`.
- What other programs export: about 70 spellings of times and numbers, epoch times, byte-order marks,
  CRLF, UTF-16, stray quotes, repeated columns and JSON keys, and nulls. Options left empty by an unset
  shell variable. Each was read correctly or refused.
- Other large inputs. A year of 1,000 services took 4 s and 1 GB. Three years of 100, each with a daily
  incident and task, took 6 s. 50,000 tied releases of 5,000 retired services took 2 s, and the longest
  window, in the year 9999, took 5 s. Case 8 was the only slow one.

### For the owner to decide
Each of these was seen, and the rules as written allow it. Unless it says otherwise, `web` and `api` are
in team `shop`, with a target of 99, a window of 1 day, and 1,000 good requests an hour from
2027-01-01T00:00Z. In "the freeze", `web` has 0 good and 500 bad at 09:00, so it's frozen from 10:00 for
a day.

1. **Blaming a vendor that has no counts blocks its team for good.** `vendor` is listed in `shop`, as
   NOTES.md requires of a vendor that's blamed. `web` fails 1 request of 1,000, and a finding blames
   `vendor`. Twelve weeks later `gate --service web` is still `blocked`, with a thaw one hour ahead.
   Without the finding it's `clear`. Neither a later finding that takes the blame back nor retiring
   `vendor` helps, but one made-up count does. Should a vendor be judged at all?
2. **One team's bad row stops every team's emergency.** Put `api` in another team, and repeat one of its
   counts. `gate --service web --emergency` exits 1, so a pipeline that follows README.md won't ship the
   rollback. Should README.md tell pipelines what to do then?
3. **A target that's written as a fraction is accepted.** `"target": 0.999` is 0.999%. A service that
   fails 90% of its requests all day is then `clear`, and only the target in `standing` shows why.
   Should a target below 1 be refused?
4. **A service can fail every request and stay normal.** Windows are 28 days, and `api` is in another
   team, with a year's exemption. An incident of `web` with no `until` blames `api`. After five weeks
   of 0 good and 1,000 bad an hour, both are `normal`. `standing` warns of the open incident, but
   `gate` says just `clear`. Should a window with no good request be normal? Should `gate` warn too?
5. **One misdated row defeats the refusal of trimmed counts.** The required task T-1 has held the freeze
   since 10:00. With counts from 12:00 the next day, `gate` rightly exits 1. Add
   `api,1970-01-01T00:00:00Z,1,0`, and it says `clear`. Such a row for a new service with a 28-day
   window also made a 4-day freeze last 25 days. Should a lone early count be refused?
6. **`releases` can call a release that `gate` allowed a breach.** Both cases are in the freeze.
   - With one waiver, `gate` waives R-9 at 12:00:00, and once that's recorded it blocks R-10 in the same
     second. If R-10 ships anyway, it's listed as `waived` and R-9 as the `breach`, since "R-10" sorts
     first. Should ties go by the order of the list?
   - `gate --task T-1` says `fix T-1`. If the deploy closes the task, so that `done_at` equals
     `shipped_at`, the release is a `breach`. Should a task be open at its `done_at`?
7. **With `--service` given twice, only the last is judged.** In the freeze, with `api` in another team,
   `gate --service web --service api` says `clear` and exits 0. Should it be a wrong option?
8. **Incidents that are never closed make `gate` take minutes.** Each of 100 services has a few failures
   every hour, and a weekly incident that blames one database, which has a nightly exemption. On three
   years, `gate` takes 2 s. With every `until` left out it takes 159 s, though `charges` takes 4 s. One
   unclosed incident a year for each service takes 25 s on five years. This isn't counted as a bug,
   since the minutes take thousands of open incidents, and `standing` warns of each.

Also seen, and already settled by tickets: a freeze lifts before its task is opened, or while its incident
is open; a moved charge thaws though the incident's task is open under the first service; a teammate with
no counts holds nothing; and a service that's idle at night never thaws with the default `min_coverage`.
