#!/bin/sh
# Runs the built program on a year of counts for 100 services, in which every hour has failures, with
# 3,000 incidents, 1,000 exemptions and 3,000 tasks. Then it checks that no failure went missing.
set -eu

awk 'function time(hour,   day, month) {
  day = int(hour / 24)
  for (month = 1; day >= days[month]; month++) day -= days[month]
  return sprintf("2026-%02d-%02dT%02d:00:00Z", month, day + 1, hour % 24)
}
function add(format, a, b, c, d, e, f) {
  printf "%s{" format "}\n", (n ? "," : ""), a, b, c, d, e, f > "records.json"
}
BEGIN {
  split("31 28 31 30 31 30 31 31 30 31 30 31", days)
  print "service,hour,good,bad" > "counts.csv"
  for (hour = 0; hour < 8760; hour++) {
    at = time(hour)
    for (n = 0; n < 100; n++)
      print "s" n "," at ",100000," ((hour + n * 37) % 1900 ? 1 + n % 40 : 70000) > "counts.csv"
  }

  print "{\"services\": [" > "records.json"
  for (n = 0; n < 100; n++)
    add("\"name\": \"s%d\", \"team\": \"t%d\", \"policy\": {\"target\": 99.9}", n, n % 10)
  print "], \"incidents\": [" > "records.json"
  for (n = 0; n < 3000; n++)
    add("\"id\": \"I%d\", \"service\": \"s%d\", \"from\": \"%s\", \"until\": \"%s\", " \
      "\"findings\": [{\"at_fault\": \"s%d\", \"found_at\": \"%s\"}]",
      n, n % 100, time(n * 2), time(n * 2 + 9), n % 7, time(n * 2 + 50))
  print "], \"exemptions\": [" > "records.json"
  for (n = 0; n < 1000; n++)
    add("\"id\": \"E%d\", \"service\": \"s%d\", \"from\": \"%s\", \"until\": \"%s\", " \
      "\"granted_at\": \"%s\", \"reason\": \"upgrade\"",
      n, n % 100, time(n * 8), time(n * 8 + 4), time(n * 8 + 20))
  print "], \"tasks\": [" > "records.json"
  for (n = 0; n < 3000; n++)
    add("\"id\": \"T%d\", \"service\": \"s%d\", \"title\": \"mend\", \"opened_at\": \"%s\", " \
      "\"done_at\": \"%s\"", n, n % 100, time(n * 2), time(n * 2 + 90))
  print "]}" > "records.json"
}'

start=$(date +%s)
for command in standing history charges; do
  "$PROGRAM" $command records.json counts.csv --at 2027-01-01T00:00:00Z > $command
done
"$PROGRAM" standing records.json counts.csv --at 9999-01-01T00:00:00Z > far_future
echo "four runs on 876,000 counts took $(( $(date +%s) - start )) s"

[ "$(grep -c '^t[0-9] .* 672/672$' standing)" = 100 ]
[ "$(grep -c '^t[0-9] .* 0/672$' far_future)" = 100 ]
grep -q frozen history

# Every failure has one payer, and the budgets hold those of the last 28 days that aren't exempt.
total() { awk "$@" | awk '{ sum += $1 } END { printf "%.0f\n", sum }'; }
[ "$(total -F, 'NR > 1 { print $4 }' counts.csv)" \
  = "$(total -F, 'NR > 1 && ($4 == "") != ($5 == "") { print $3 }' charges)" ]
[ "$(total '/^t[0-9] / { gsub(",", ""); print $6 }' standing)" \
  = "$(total -F, 'NR > 1 && $2 >= "2026-12-04" && $4 != "" { print $3 }' charges)" ]
