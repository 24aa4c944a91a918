#!/bin/sh
# Stops and kills the built program, $PROGRAM, to see that the chamber is handed on, but only once
# every process of the test has gone.
set -eu
. "$(dirname "$0")/lab.sh"

# The script itself dies at once. Its helper has closed the lock's descriptor, and is slow to stop.
cat > slow-to-stop <<'END'
#!/bin/bash
sh -c 'trap "sleep 2; echo stopped >> events; exit" TERM; echo started >> events; sleep 60 & wait' \
  100>&- &
wait
END
chmod +x slow-to-stop

# stop_a_test SIGNAL EXIT_CODE
stop_a_test() {
  echo "After SIG$1, the next test waits for the last process of the one before."
  "$PROGRAM" run $usual --temperature -10 ./slow-to-stop &
  cold=$!
  wait_for grep -q started events
  "$PROGRAM" run $usual --temperature 70 sh -c 'echo hot >> events' &
  hot=$!
  sleep 2
  kill -"$1" $cold
  expect_exit "$2" wait $cold
  wait $hot
  expect_events "set -10.0 50.0,started,stopped,set 70.0 50.0,hot"
}

stop_a_test TERM 143
stop_a_test KILL 137

echo "That holds outside the test's process group, even if the caller has left no room for the lock."
"$PROGRAM" run $usual --temperature -10 setsid --fork --wait ./slow-to-stop 3< /dev/null &
cold=$!
wait_for grep -q started events
"$PROGRAM" run $usual --temperature 70 sh -c 'echo hot >> events' &
hot=$!
sleep 2
kill -KILL $cold
wait $hot
expect_events "set -10.0 50.0,started,stopped,set 70.0 50.0,hot"

echo "After SIGTERM, a test has as long as it needs to clean up."
"$PROGRAM" run $usual --temperature 23 sh -c \
  'trap "sleep 11; echo cleaned >> events; exit" TERM; echo started >> events; sleep 60 & wait' &
patient=$!
wait_for grep -q started events
kill -TERM $patient
expect_exit 143 wait $patient
expect_events "set 23.0 50.0,started,cleaned"

echo "SIGTERM reaches a test that's suspended."
"$PROGRAM" run $usual --temperature 23 sh -c \
  'trap "echo stopped >> events; exit" TERM; echo $$ > pid; kill -STOP $$' &
suspended=$!
wait_for sh -c 'test -s pid && grep -q "^State:.T" /proc/$(cat pid)/status'
kill -TERM $suspended
wait_for grep -q stopped events
expect_exit 143 wait $suspended
expect_events "set 23.0 50.0,stopped"

echo "After SIGKILL, a second set command waits for the last process of the first."
"$PROGRAM" run $usual --temperature 23 --set ./slow-to-stop true &
first=$!
wait_for grep -q started events
"$PROGRAM" run $usual --temperature 23 sh -c 'echo second >> events' &
second=$!
kill -KILL $first
wait $second
expect_events "started,stopped,set 23.0 50.0,second"

echo "A set command that exits with 0 because it was stopped hasn't set the chamber."
printf '#!/bin/sh\ntrap "exit 0" TERM\necho started >> events\nsleep 60 &\nwait\n' > polite-set
chmod +x polite-set
"$PROGRAM" run $usual --temperature 23 --set ./polite-set sh -c 'echo first >> events' &
first=$!
wait_for grep -q started events
"$PROGRAM" run $usual --temperature 23 sh -c 'echo second >> events' &
second=$!
sleep 1
kill -TERM $first
wait $second
expect_events "started,set 23.0 50.0,second"
