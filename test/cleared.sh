#!/bin/sh
# Clears the shared folder away under the built program, $PROGRAM, while tests are using it.
set -eu
. "$(dirname "$0")/lab.sh"

# clear_with COMMAND
clear_with() {
  echo "After '$1', the waiting test fails, and the running one's record has a problem."
  rm -rf lab lab.old go
  "$PROGRAM" run $usual --temperature 55 sh -c \
    'echo hot >> events; for _ in $(seq 600); do [ -e go ] || sleep 0.1; done' &
  hot=$!
  wait_for grep -q hot events
  "$PROGRAM" run $usual --temperature -25 sh -c 'echo cold >> events' &
  cold=$!
  wait_for sh -c 'grep -qs waiting lab/records/*-2.json'

  # The lock keeps this out of the middle of a turn, which would write the files again.
  flock lab sh -c "$1"
  expect_exit 125 wait $cold
  touch go
  expect_exit 125 wait $hot
  grep -q '"status": "not_run"' lab/records/*-2.json
  grep -q '"status": "ended"' lab/records/*-1.json
  grep -q '"problem"' lab/records/*-1.json

  "$PROGRAM" run $usual --temperature 0 sh -c 'echo next >> events'
  expect_events "set 55.0 50.0,hot,set 0.0 50.0,next"
}

clear_with 'rm -r lab/*'
clear_with 'rm -r lab'
clear_with 'mv lab lab.old'
