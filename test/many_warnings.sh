#!/bin/sh
# Runs the built program on 50,000 open incidents that each span the longest window. A walk through
# the window for each of them would take minutes.
set -eu

awk 'BEGIN {
  print "service,hour,good,bad" > "counts.csv"
  for (hour = 0; hour < 744; hour++)
    printf "web,2026-12-%02dT%02d:00:00Z,%d,0\n", hour / 24 + 1, hour % 24, hour % 2 > "counts.csv"

  print "{\"services\": [{\"name\": \"web\", \"team\": \"shop\","
  print "\"policy\": {\"target\": 99.9, \"window_days\": 65535}}], \"incidents\": ["
  for (n = 0; n < 50000; n++)
    printf "%s{\"id\": \"I%d\", \"service\": \"web\", \"from\": \"1800-01-01T00:00:00Z\"}\n",
      (n ? "," : ""), n
  print "]}"
}' > records.json

"$PROGRAM" standing records.json counts.csv --at 2027-01-01T00:00:00Z > standing

# The window has 1,572,840 hours, and 372 of the rows have a request.
[ "$(grep -c '^  web has no data for 1,572,468 hours of I[0-9]*\.$' standing)" = 50000 ]
[ "$(grep -c '^  web has had I[0-9]* open since 1800-01-01T00:00:00Z\.$' standing)" = 50000 ]
