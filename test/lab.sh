# Helpers for the scripts beside this file, and a stand-in for the chamber. Everything that happens
# is appended to the file `events`.

cat > set-chamber <<'END'
#!/bin/sh
echo "set $1 $2" >> events
echo "ramping to $1"
END
chmod +x set-chamber
: > events

fail() { echo "$*"; echo "events:"; cat events; exit 1; }

# wait_for TEST...: waits up to 30 seconds for the test to pass.
wait_for() {
  for _ in $(seq 300); do
    if "$@"; then return; fi
    sleep 0.1
  done
  fail "still not true: $*"
}

# expect_exit CODE COMMAND...
expect_exit() {
  expected=$1
  shift
  code=0
  "$@" || code=$?
  [ "$code" = "$expected" ] || fail "$*: expected exit code $expected, but got $code"
}

expect_events() {
  [ "$(paste -sd, events)" = "$1" ] || fail "expected $1"
  : > events
}

# The options that seldom matter. A later use of one overrides it.
usual="--dir lab --set ./set-chamber --humidity 40..60 --settle 0s --duration 1m"
