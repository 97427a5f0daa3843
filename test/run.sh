#!/bin/sh
# Runs the built program, $PROGRAM, on the example and on hubs at the edges of what's allowed.
set -eu
examples="$(dirname "$0")/../examples"

"$PROGRAM" plan "$examples/lisbon.json" > out
diff "$examples/lisbon.txt" out

echo '{"start": "2027-01-11", "weeks": 1, "languages": [], "skills": [], "agents": [], "demand": []}' > empty.json
"$PROGRAM" plan empty.json > out
grep -qF 'No classes.' out

# Centuries of weeks, and a minimum that none can meet. Classes run all the same.
sed 's/"weeks": 30/"weeks": 20000/; s/"hours": 24, "minimum": 16/"hours": 4294967295, "minimum": 4294967295/' \
  "$examples/lisbon.json" > endless.json
"$PROGRAM" plan endless.json > out
grep -qF 'Trainees spend' out
grep -qF 'h under the minimum for Dutch billing' out

# Centuries of peaks that need every agent's every hour, so every date is tried.
peak='{"from": "2027-01-11", "weeks": 20000, "hours": 4294967295, "minimum": 4294967295}'
sed "s/\"weeks\": 30/\"weeks\": 20000/; s/{\"from\": \"2027-01-25\"[^}]*}/$peak/
  /\"language\":/s/}/, \"special\": [$peak]}/" "$examples/lisbon.json" > peaks.json
"$PROGRAM" plan peaks.json > out
grep -qF 'No classes.' out
grep -qF 'the planner found no dates' out

code=0
"$PROGRAM" plan missing.json 2> err || code=$?
[ "$code" = 2 ]
grep -qF 'no such file' err

if [ -w /dev/full ]; then
  code=0
  "$PROGRAM" risks "$examples/lisbon.json" > /dev/full 2> err || code=$?
  [ "$code" = 3 ]
  grep -qF 'output was lost' err
fi
