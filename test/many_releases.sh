#!/bin/sh
# Runs the built program on a year of counts for 100 services, with 50,000 releases, 5,000 waivers
# and 5,000 tasks. To make it hard, they're all one team's, which is always frozen, 99 of its
# services change standing twice in 5 hours, and half of the waivers expire before any release.
set -eu

awk 'function time(hour, minute,   day, month) {
  day = int(hour / 24)
  for (month = 1; day >= days[month]; month++) day -= days[month]
  return sprintf("2026-%02d-%02dT%02d:%02d:00Z", month, day + 1, hour % 24, minute)
}
function add(format, a, b, c, d) {
  printf "%s{" format "}\n", (n ? "," : ""), a, b, c, d > "records.json"
}
BEGIN {
  split("31 28 31 30 31 30 31 31 30 31 30 31", days)
  print "service,hour,good,bad" > "counts.csv"
  for (hour = 0; hour < 8760; hour++) {
    at = time(hour)
    print "s0," at ",0,1" > "counts.csv"

    # A window of 24 hours has 4 or 5 of these hours, which is below or above the caution threshold.
    for (n = 1; n < 100; n++) print "s" n "," at ",1000," (hour % 5 == 4 ? 40 : 0) > "counts.csv"
  }

  print "{\"services\": [" > "records.json"
  for (n = 0; n < 100; n++)
    add("\"name\": \"s%d\", \"team\": \"shop\", \"policy\": {\"target\": 99, \"window_days\": 1}", n)
  print "], \"tasks\": [" > "records.json"
  for (n = 0; n < 5000; n++)
    add("\"id\": \"T%d\", \"service\": \"s%d\", \"title\": \"mend\", \"required\": false, " \
      "\"opened_at\": \"%s\"", n, n % 100, time(0))
  print "], \"waivers\": [" > "records.json"
  for (n = 0; n < 5000; n++)
    add("\"id\": \"W%d\", \"team\": \"shop\", \"reason\": \"launch\", \"granted_at\": \"%s\", " \
      "\"expires_at\": \"%s\"", n, time(0), n % 2 ? time(1) : "2028-01-01T00:00:00Z")
  print "], \"releases\": [" > "records.json"
  for (n = 0; n < 50000; n++)
    add("\"id\": \"R%d\", \"service\": \"s%d\", \"shipped_at\": \"%s\"%s", n, n % 100,
      time(1 + n * 7 % 8759, n % 60), n % 10 ? "" : ", \"task\": \"T" n / 10 "\"")
  print "]}" > "records.json"
}'

start=$(date +%s)
"$PROGRAM" releases records.json counts.csv --at 2027-01-01T00:00:00Z > releases
code=0
"$PROGRAM" gate records.json counts.csv --service s7 --at 2027-01-01T00:00:00Z > gate || code=$?
echo "two runs on 50,000 releases took $(( $(date +%s) - start )) s"

[ "$(grep -c ',frozen,fix,T[0-9]*$' releases)" = 5000 ]
[ "$(grep -c ',frozen,waived,W[0-9]*[02468]$' releases)" = 2500 ]
[ "$(grep -o 'W[0-9]*$' releases | sort -u | wc -l)" -eq 2500 ]
[ "$(grep -c ',frozen,breach,$' releases)" = 42500 ]
[ "$code" = 4 ]
[ "$(cat gate)" = "blocked
  s0 is frozen until 2027-01-02T00:00:00Z at the earliest." ]

# Retiring all but s7, after the last release, changes no verdict. s0 is frozen, so it stays.
sed '/"name": "s7"/!s/"policy"/"retired_at": "2027-01-01T00:00:00Z", &/' records.json > retired.json
"$PROGRAM" releases retired.json counts.csv --at 2027-01-01T00:00:00Z > retired_releases
"$PROGRAM" standing retired.json counts.csv --at 2027-01-01T00:00:00Z > standing
cmp releases retired_releases
[ "$(awk '/^shop / { printf "%s ", $2 }' standing)" = "s0 s7 " ]

# A year on, s7 has frozen too, as its window emptied. The gate says why neither has thawed.
"$PROGRAM" gate retired.json counts.csv --service s7 --emergency --at 2028-01-01T00:00:00Z > gate
[ "$(cat gate)" = "emergency
  s0 is frozen until 2028-01-01T22:00:00Z at the earliest.
    It has no recent data, and can't thaw without counts.
    It was frozen when it was retired, so it stays until it thaws.
  s7 is frozen until 2028-01-01T22:00:00Z at the earliest.
    It has no recent data, and can't thaw without counts.
  s7 has no recent data." ]
