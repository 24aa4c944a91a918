#!/bin/sh
# Runs single tests through the built program, $PROGRAM, with real processes.
set -eu
. "$(dirname "$0")/lab.sh"

echo "The test has the standard streams, its arguments and the conditions."
echo input | "$PROGRAM" run $usual --temperature -25..-15 --record record.json \
  sh -c 'cat; echo "$1|$2|$CHAMBER_TEMPERATURE|$CHAMBER_HUMIDITY"' sh 'a b' --settle > out 2> err
printf 'input\na b|--settle|-20.0|50.0\n' | diff - out
diff - err <<'END'
chamber: sh: waiting with ticket 1, and its record is record.json
chamber: sh: setting the chamber to -20.0 °C and 50.0 %RH
ramping to -20.0
chamber: sh: starting at -20.0 °C and 50.0 %RH
chamber: sh: the test exited with 0
END
expect_events "set -20.0 50.0"

echo "The humidity is the test's own too."
"$PROGRAM" run $usual --dir damp --temperature 40 --humidity 92..95 \
  sh -c 'echo "$CHAMBER_HUMIDITY" >> events'
expect_events "set 40.0 93.5,93.5"

echo "The test can read its record from any folder, and the record is finished afterward."
"$PROGRAM" run $usual --temperature 23 sh -c 'cd / && cat "$CHAMBER_RECORD"' > out
grep -q '"status": "running"' out
grep -q '"status": "ended"' lab/records/*-2.json
expect_events "set 23.0 50.0"

echo "The test has the caller's descriptors above 100."
bash -c '"$@" 101>> events' bash \
  "$PROGRAM" run $usual --temperature 23 bash -c 'echo reading >&101'
expect_events "set 23.0 50.0,reading"

echo "And it has the lower ones, whatever they're open on."
[ "$(bash -c '"$@" cat <(echo loads)' bash "$PROGRAM" run $usual --temperature 23)" = loads ]
"$PROGRAM" run $usual --temperature 23 sh -c 'echo x >&3' 3> log
[ "$(cat log)" = x ]
expect_events "set 23.0 50.0,set 23.0 50.0"

bash -c '"$@" 3< /dev/null 4< . 100> log' bash "$PROGRAM" run $usual --temperature 23 bash -ec '
  [ /dev/fd/3 -ef /dev/null ]; [ /dev/fd/4 -ef . ]; [ /dev/fd/100 -ef log ]
  echo started >> events; sleep 4; echo ended >> events' &
first=$!
wait_for grep -q started events
"$PROGRAM" run $usual --temperature -20 true
wait $first
expect_events "set 23.0 50.0,started,ended,set -20.0 50.0"

echo "The test's exit code or signal is passed on."
expect_exit 7 "$PROGRAM" run $usual --temperature 23 -- sh -c 'exit 7'
expect_exit 139 "$PROGRAM" run $usual --temperature 23 -- sh -c 'ulimit -c 0; kill -SEGV $$'
expect_events "set 23.0 50.0,set 23.0 50.0"

echo "A missing command is found before the chamber is touched."
expect_exit 125 "$PROGRAM" run $usual --temperature 23 ./missing
expect_exit 125 "$PROGRAM" run $usual --temperature 23 --set ./missing true
expect_events ""

echo "So is a script that can't start, and it's told what's wrong."
printf 'echo hi\n' > bare
printf '#!/usr/bin/python9\n' > future
printf '#!/bin/sh\r\n' > windows
chmod +x bare future windows
for case in 'bare:#!' future:/usr/bin/python9 'windows:Windows line endings'; do
  script=${case%%:*}
  for command in "./$script" "--set ./$script true"; do
    expect_exit 125 timeout 1 "$PROGRAM" run $usual --temperature 23 --record refused.json $command 2> err
    grep -q "$script.*${case#*:}" err || fail "$command: $(cat err)"
    [ ! -e refused.json ] || fail "$command has a record"
  done
done
expect_events ""

echo "A set command that leaves its work in the background hasn't set the chamber."
printf '#!/bin/sh\nsleep 60 &\n' > hasty
chmod +x hasty
expect_exit 125 "$PROGRAM" run $usual --temperature 23 --set ./hasty sh -c 'echo ran >> events'
expect_events ""

echo "A test that leaves its work in the background is told that it was stopped."
expect_exit 0 "$PROGRAM" run $usual --temperature 23 --record record.json \
  sh -c '(sleep 60; echo measured >> events) &' 2> err
grep -q 'the test left processes running, which were stopped' err || fail "it wasn't logged"
grep -q '"problem": "the test left processes running, which were stopped"' record.json
grep -q '"status": "ended"' record.json
expect_events "set 23.0 50.0"

echo "A helper that ends just after its script isn't cut off."
printf '#!/bin/sh\n(sleep 0.3; echo set >> events) &\n' > logging
chmod +x logging
"$PROGRAM" run $usual --temperature 23 --set ./logging --record record.json \
  sh -c '(sleep 0.3; echo ran >> events) &'
expect_exit 1 grep '"problem"' record.json
expect_events "set,ran"

echo "A helper that ignores SIGTERM is killed, wherever it has gone, and the chamber is free again."
expect_exit 0 timeout -s KILL 40 "$PROGRAM" run $usual --temperature 23 \
  sh -c 'trap "" TERM; setsid sleep 60 &'
"$PROGRAM" status --dir lab | grep -q 'The chamber is free'
expect_events "set 23.0 50.0"
