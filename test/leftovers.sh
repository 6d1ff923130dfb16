#!/bin/bash
# Real solvers that exit while processes of theirs are still running.
set -eu
. "$(dirname "$0")/helpers.sh"

is_gone() { flock --nonblock "$group.held" true; }
has_warned() { grep -q 'that it left running were killed' log; }

# Runs a bash script as the only solver of a new group, whose name it gets as $0.
try() {
  group=$1 code=0
  "$PROGRAM" init "$group" a
  began=$(now)
  timeout 100 "$PROGRAM" run "$group" a --restarts 0 -- bash -c "$2" "$group" 2> log || code=$?
  took=$(($(now) - began))
}

# What's left ends by itself, and `run` waits for just that.
expect_result() {
  try "$@"
  [ "$code" = 0 ] && ! has_warned || fail "$group: run warned, or exited with $code"
  [ "$(tail -n 1 "$group.out")" = result ] || fail "$group: the result was lost"
  ((took < 4500)) || fail "$group: it took $took ms"
}

expect_result piped 'exec > >(sleep 1; cat > $0.out); echo result'
expect_result zipped 'exec > >(gzip | gunzip > $0.out); sleep 0.1; seq 200000; echo result'
expect_result detached 'setsid --fork sh -c "sleep 1; echo result > $0.out" 3<&-'
expect_result alone 'echo result > $0.out'

# Until then it's part of the attempt, which hasn't finished.
expect_result sending '{
  sleep 1
  echo result > $0.sent
  "$PROGRAM" status $0 | grep -q "a: in attempt 1;" &&
    "$PROGRAM" send a $0.sent && "$PROGRAM" receive a > $0.out
} &'

# What doesn't end is killed after 5 s, however the solver ended.
try endless 'flock $0.held sleep 60 & exit 0'
[ "$code" = 0 ] && has_warned && is_gone && status_has "$group" 'a: finished;.*' ||
  fail "$group: it exited with $code"
((5000 <= took && took < 9000)) || fail "$group: it took $took ms"

try crashed 'flock $0.held sleep 60 & exit 1'
[ "$code" = 1 ] && is_gone && status_has "$group" 'a: waiting at the beginning;.*' ||
  fail "$group: it exited with $code"
((took < 9000)) || fail "$group: it took $took ms"

# Starts a solver that leaves a process running, and then does $2.
start() {
  group=$1
  "$PROGRAM" init "$group" a
  "$PROGRAM" run "$group" a -- sh -c 'flock $0.held sh -c ": > $0.ready; sleep 60" & '"$2" "$group" \
    2> log &
  wait_for_file "$group.ready"
}

# A signal meanwhile stops the attempt, which then hasn't finished.
start signaled 'exit 0'
kill $!
code=0
wait $! || code=$?
[ "$code" = 143 ] && is_gone && status_has "$group" 'a recovery is due:' ||
  fail "$group: it exited with $code"

# A run that's killed leaves nothing to hold up the next one.
for ending in wait exit; do
  start "killed-$ending" $ending
  kill -9 $!
  "$PROGRAM" run "$group" a --restarts 0 -- flock --nonblock "$group.held" true 2> log ||
    fail "$group: the next run failed"
  grep -q 'a starts attempt 2' log || fail "$group: there was no attempt 2"
done
