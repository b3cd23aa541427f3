#!/bin/sh
# A report that couldn't be written mustn't pass for one that names no freeze.
set -eu

if [ ! -c /dev/full ]; then
  echo "there's no /dev/full to write to" > "$SKIP_FILE"
  exit 0
fi

echo '{"services": [{"name": "web", "team": "shop", "policy": {"target": 99}}]}' > records.json
echo 'service,hour,good,bad' > counts.csv

code=0
"$PROGRAM" standing records.json counts.csv > /dev/full 2> errors || code=$?
[ "$code" = 3 ]
grep -q '^error-budget: output was lost' errors

# Nor may a verdict that nobody saw, whichever it was.
for flag in "" --emergency; do
  code=0
  "$PROGRAM" gate records.json counts.csv --service web $flag > /dev/full 2> errors || code=$?
  [ "$code" = 3 ]
done
