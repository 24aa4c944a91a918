#!/bin/sh
# Runs one step after another through the built program, $PROGRAM, with --reuse.
set -eu
. "$(dirname "$0")/lab.sh"

usual="$usual --temperature 20..25 --reuse 1m --record record.json"
field() { sed -n "s/^ *\"$1\": \([0-9]*\).*/\1/p" record.json; }

echo "Only the first step sets the chamber, and the others are credited with its settling."
printf '#!/bin/sh\necho 22.47 50.2\n' > probe
chmod +x probe
for step in 1 2 3; do
  "$PROGRAM" run $usual --probe ./probe sleep 1
  [ "$(field group)" = $step ] && [ "$(field settled_seconds)" -ge $((3 * step - 3)) ] ||
    fail "$(cat record.json)"
done
expect_events "set 22.5 50.0"

echo "The gathering counts as time empty."
"$PROGRAM" run $usual --reuse 1.9s true
expect_events "set 22.5 50.0"

echo "So does the time in which nobody notices that a test has been killed."
"$PROGRAM" run $usual sh -c 'sleep 1; echo started >> events; sleep 60' &
wait_for grep -q started events
kill -KILL $!
wait_for sh -c '"$0" status --dir lab | grep -q "is free"' "$PROGRAM"
sleep 2
"$PROGRAM" run $usual --reuse 3.9s true
expect_events "started,set 22.5 50.0"
