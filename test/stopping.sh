#!/bin/sh
# Real solvers that are stopped by a signal to their supervisor, or by an error of its own.
set -eu
. "$(dirname "$0")/helpers.sh"

# A killed supervisor takes all of its solver's processes with it, even one in another session,
# before the next attempt starts.
killed_run() {
  together init tree deck
  together run tree deck -- sh -c 'setsid flock held sh -c ": > ready; sleep 60" & wait' 2> log &
  wait_for_file ready
  kill -9 $!
  expect_exit 0 together run tree deck --restarts 0 -- flock --nonblock held true
  expect_text err 'deck goes back to the beginning: it crashed'
}

# The solver's own processes hold its lock, and one that exits with 0 when it's stopped hasn't
# finished.
exit_on_signal() {
  together init stopped deck
  together run stopped deck -- sh -ec '
    test /proc/self/fd/3 -ef stopped/alive/deck
    trap "exit 0" TERM
    : > trapped
    sleep 60 & wait' 2> log &
  wait_for_file trapped
  kill $!
  expect_exit 143 wait $!
  expect_exit 0 together recover stopped
  expect_text err 'deck goes back to the beginning: it crashed'
}

# A solver that saves when it's told to stop loses no message, though the same signal reaches a
# receive that's half done.
save_on_signal() {
  head -c 64M /dev/urandom > large
  mkfifo pipe
  together init notice deck cable
  expect_exit 0 together run notice deck -- together send cable large
  together run notice cable -- sh -c '
    trap "told=yes" TERM
    together receive deck > pipe &
    exec < pipe
    dd bs=1 count=1 > got
    : > receiving
    until [ "$told" ]; do sleep 0.1; done
    cat >> got
    wait $! || : > got
    together save got' 2> log &
  wait_for_file receiving
  kill $!
  expect_exit 143 wait $!
  expect_exit 0 together run notice cable -- sh -c '
    cat "$TOGETHER_CHECKPOINT"; together receive deck || test $? = 4'
  cmp out large
}

# A second SIGINT doesn't wait for a solver that ignores SIGTERM. The shell would have a background
# command ignore SIGINT, which env undoes.
second_interrupt() {
  together init group a
  env --default-signal=INT together run group a -- sh -c '
    trap "" TERM
    flock held sh -c ": > ready; sleep 60"' 2> log &
  wait_for_file ready
  kill -INT $!
  sleep 1
  status_has group 'if a crashes now:' || fail 'the first SIGINT ended the run'

  began=$(now)
  kill -INT $!
  expect_exit 130 wait $!
  [ $(($(now) - began)) -lt 1000 ] || fail 'the second SIGINT did not end the run at once'
  expect_exit 0 timeout 1 sh -c 'flock held flock group/alive/a true'
  status_has group 'a recovery is due:' || fail 'no recovery is due'
}

# A supervisor's standard error may be a full pipe, and its solver still gets the signal.
full_pipe() {
  together init muted deck
  mkfifo muffler
  exec 4<> muffler
  together run muted deck -- sh -c '
    trap ": > muted_told; exit 1" TERM
    : > muted_started
    sleep 60 & wait' 2> muffler 4<&- &
  wait_for_file muted_started
  read -r _ <&4
  dd if=/dev/zero of=muffler bs=1 oflag=nonblock 2> log || true
  kill $!
  wait_for_file muted_told
  exec 4<&-
  expect_exit 143 wait $!
}

# A supervisor that fails stops its solver gently. A save then counts in the solver's own group, and
# an exit with 0 isn't a finish.
failing_run() {
  echo work > state
  together init this deck
  together init that deck
  cp -r that untouched
  ln -s this link
  together run link deck -- sh -c '
    trap "together save state; exit 0" TERM
    : > this_started
    sleep 60 & wait' 2> log &
  wait_for_file this_started
  ln -sfn that link
  expect_exit 1 wait $!
  expect_text log 'was removed or replaced'
  expect_exit 0 together status this
  expect_text out 'deck: in attempt 1; checkpoints kept: 1'
  diff -r that untouched
}

# A solver that carries on when its supervisor fails has its 5 s, and is then killed.
stubborn_solver() {
  together init garbled deck
  together run garbled deck -- sh -c '
    trap "echo TERM >> noted" TERM
    : > garbled_started
    for _ in $(seq 600); do sleep 0.1; done' 2> log &
  wait_for_file garbled_started
  began=$(date +%s)
  echo '[' > garbled/ledger.json
  expect_exit 1 wait $!
  took=$(($(date +%s) - began))
  expect_text log 'ledger.json" is damaged'
  [ "$(cat noted)" = TERM ] && [ $took -ge 5 ] && [ $took -le 15 ] || fail "it took $took s"
}

scene killed_run
scene exit_on_signal
scene save_on_signal
scene second_interrupt
scene full_pipe
scene failing_run
scene stubborn_solver
