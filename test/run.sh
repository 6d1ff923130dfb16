#!/bin/sh
# How real solvers start and finish.
set -eu
. "$(dirname "$0")/helpers.sh"

# A solver is restarted three times, unless --restarts says otherwise.
default_restarts() {
  together init group a
  expect_exit 1 together run group a -- sh -c 'echo "$TOGETHER_ATTEMPT"; exit 9'
  seq 4 | diff - out
  expect_text err 'a has used up its restarts'
}

# Whatever a solver does to its copy of the checkpoint, the next attempt gets a sound one.
spoiled_copy() {
  echo good > state
  together init group a
  expect_exit 0 together run group a -- sh -ec '
    if [ "$TOGETHER_ATTEMPT" = 1 ]; then together save state; exit 1; fi
    echo "$TOGETHER_ATTEMPT $(cat "$TOGETHER_CHECKPOINT")"
    case $TOGETHER_ATTEMPT in
      2) echo bad > "$TOGETHER_CHECKPOINT"; exit 1 ;;
      3) mv "$TOGETHER_CHECKPOINT" moved; exit 1 ;;
    esac'
  printf '%s good\n' 2 3 4 | diff - out
  for attempt in 3 4; do expect_text err "a starts attempt $attempt from checkpoint 1"; done
}

# A solver that closes its copy of its lock hasn't crashed.
closed_lock() {
  together init group a
  expect_exit 0 together run group a --restarts 0 -- sh -ec '
    exec 3<&-
    sleep 1
    together status group'
  expect_text out 'a: in attempt 1;'
  if grep 'a recovery is due' out; then exit 1; fi
}

# A solver doesn't get its supervisor's standard input.
no_input() {
  together init group a
  echo word | expect_exit 0 together run group a -- cat
  [ ! -s out ] || fail "the solver read $(cat out)"
}

# A program that can't be started is an error.
missing_program() {
  together init typo deck
  expect_exit 1 together run typo deck -- ./missing
  expect_text err "can't start deck: no such file or folder"
}

# A recovery whose report nobody is reading, as under a pager, holds nobody else up.
unread_report() {
  together init paged deck cable
  together run paged deck -- sh -c ': > paged_started; sleep 60' 2> log &
  wait_for_file paged_started
  kill $!
  expect_exit 143 wait $!
  mkfifo pager
  exec 4<> pager
  dd if=/dev/zero of=pager bs=1 oflag=nonblock 2> log || true  # This ends once the pipe is full.
  cp paged/ledger.json crashed.json
  timeout 100 together recover paged 2> pager 4<&- &
  expect_exit 0 timeout 60 sh -c 'while cmp -s paged/ledger.json crashed.json; do sleep 0.1; done'
  expect_exit 0 timeout 20 together run paged cable -- true
  kill $!
}

# A finish waits for room. A limit on the size of files stands in for a full disk, and a pipe keeps
# the log clear of it.
finish_without_room() {
  together init cramped deck
  mkfifo news
  cat news > log &
  logger=$!
  together run cramped deck --restarts 0 -- sh -c '
    : > cramped_started
    until [ -e limited ]; do sleep 0.1; done' 2> news &
  wait_for_file cramped_started
  prlimit --pid $! --fsize=0:
  : > limited
  expect_exit 0 timeout 60 sh -c 'until grep -q "waiting for room" log; do sleep 0.1; done'
  sleep 1
  expect_exit 0 together status cramped
  expect_text out 'if deck crashes now'
  prlimit --pid $! --fsize=unlimited:
  expect_exit 0 wait $!
  wait $logger
  test "$(grep -c 'waiting for room' log)" = 1
}

scene default_restarts
scene spoiled_copy
scene closed_lock
scene no_input
scene missing_program
scene unread_report
scene finish_without_room
