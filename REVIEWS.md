# Reviews

## 2027-01-07, at 4ef7a62: no bug found

### What was tried
- All five commands against a separately written model, on 1,000 random sets of records with
  retirements, late findings, exemptions, gaps, waivers and tied releases. Every answer agreed.
- Odd times, numbers, ids and options, the years 0 and 9999, and the largest counts. Files that are
  empty, doubled, cut short, linked or piped, and output that can't be written.
- README.md's library example, from a separate caller.
- A year of 100 services with 50,000 releases: under 1 s for each command, and at most 296 MB, for
  `charges` with long names. With a nightly exemption for each service, `gate` takes 1 s on one
  year, and 13 s and 820 MB on five.

### For the owner to decide
Each of these was seen. The rules as written allow it, but it could hurt. Unless it says otherwise,
`web` and `old` are in team `shop`, with a target of 99, a window of 1 day, and 1,000 good requests an
hour from 2027-01-01T00:00Z.

1. **A service that's retired while frozen blocks its team for good.** `old`'s last count is 0 good
   and 500 bad at 09:00, as it shuts down, and its `retired_at` is 10:00. A year later,
   `gate --service web` still says `blocked`, with a thaw 22 hours ahead that never comes, and no word
   that `old` is retired. Exempting that hour afterwards doesn't help. The ticket says to leave `old`
   out, and SPEC.md that only recovery lifts a freeze. Which wins? NOTES.md asks this too.
2. **Editing a service erases a freeze and its breaches, with no warning.** In case 1, a release of
   `web` at 12:00 is `frozen,breach`. Move `retired_at` back to 09:00 and it's `normal,clear`, even
   with a required task open. Changing `old`'s team or lowering its target clears it too. Should those
   have dates?
3. **Blaming a service that has left lifts a freeze, and costs nobody.** `old` retires healthy at
   09:00. The next day at 06:00, `web` fails 5,000 requests and is `blocked`. Once a finding blames
   `old`, `web` is `clear`, and only `charges` shows why. A finding that comes after the hours have
   left the blamed service's window costs that service nothing either. Should a finding about hours
   after `retired_at` be refused, or warned of?
4. **A counts file that's cut short can open the gate.** If its last row ends in `1000,5000`, `web` is
   `blocked`. Cut to `1000,50`, it's `clear`. Losing the whole row does the same, until `stale_after`
   runs out. Should the file have to end with a line break?
5. **A forgotten task is a pass through every later freeze.** `old` left with the optional task T-1
   open. In `web`'s unrelated freeze, `gate --service web --task T-1` says `fix T-1` and exits 0.
   Should a retired service's tasks stop making fixes?
6. **A misspelled team hides a freeze.** With the frozen `old` in team `shpo`, `web` is `clear`.
   Should the records list the teams?
7. **The library's `Report.team` panics once a team's last service has left.** Its comment rules that
   call out, and no command makes it, but a caller that worked would stop at `retired_at`. Should it
   return none?

Also seen, and already settled by tickets: a late count changes a listed verdict and frees its waiver,
`gate` offers one waiver again until a release is recorded, trimming one service's counts forgets its
freeze, and a dependency that froze before its first count thaws on one good request.
