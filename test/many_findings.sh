#!/bin/sh
# Runs the built program on 100,000 open incidents that blame a retired service, and 20 years of
# later counts. A walk through those counts for each of them would be slow.
set -eu

awk 'BEGIN {
  print "service,hour,good,bad\nweb,2006-12-31T23:00:00Z,0,5" > "counts.csv"
  for (year = 2007; year < 2027; year++)
    for (month = 1; month <= 12; month++)
      for (hour = 0; hour < 672; hour++)
        printf "web,%d-%02d-%02dT%02d:00:00Z,9,0\n", year, month, hour / 24 + 1, hour % 24 > "counts.csv"

  print "{\"services\": [{\"name\": \"web\", \"team\": \"shop\", \"policy\": {\"target\": 99}},"
  print "{\"name\": \"old\", \"team\": \"shop\", \"retired_at\": \"2007-01-01T00:00:00Z\","
  print "\"policy\": {\"target\": 99}}], \"incidents\": ["
  for (n = 0; n < 100000; n++)
    printf "%s{\"id\": \"I%d\", \"service\": \"web\", \"from\": \"2006-12-31T23:00:00Z\", " \
      "\"findings\": [{\"at_fault\": \"old\", \"found_at\": \"2026-01-01T00:00:00.%06dZ\"}]}\n",
      (n ? "," : ""), n, n
  print "]}"
}' > records.json

"$PROGRAM" charges records.json counts.csv --at 2027-01-01T00:00:00Z > charges
[ "$(tail -n +2 charges)" = "web,2006-12-31T23:00:00Z,5,old,,I99999" ]

# One failure, however much later, is enough for a refusal.
echo "web,9999-12-31T23:00:00Z,9,1" >> counts.csv
code=0
"$PROGRAM" charges records.json counts.csv --at 2027-01-01T00:00:00Z 2> refusal || code=$?
[ "$code" = 1 ]
[ "$(cat refusal)" = "error-budget: incident I0 blames old for failures when it was already retired" ]
