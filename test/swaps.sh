#!/bin/sh
# Groups that take another's place while its processes are still running.
set -eu
. "$(dirname "$0")/helpers.sh"

# A solver that's left over from a group that was removed can't send in the one that took its place.
# Its supervisor is suspended, as by Ctrl-Z, which doesn't reach the solver.
removed_group() {
  echo work > state
  together init again deck cable
  together run again deck -- sh -c '
    : > old_started
    until [ -e new_started ]; do sleep 0.1; done
    together send cable state
    : > old_sent' 2> log &
  old_run=$!
  wait_for_file old_started
  kill -STOP $old_run
  rm -r again
  together init again deck cable
  expect_exit 0 timeout 100 together run again deck -- sh -c '
    : > new_started
    until [ -e old_sent ]; do sleep 0.1; done'
  kill -9 $old_run
  expect_exit 0 together run again cable --restarts 0 -- sh -c 'together receive deck; test $? = 4'
}

# A supervisor doesn't finish another group's solver, once its link leads to that group.
moved_link() {
  together init first deck
  together init second deck
  ln -s first current
  together run current deck -- sh -c '
    : > first_started
    until [ -e moved ]; do sleep 0.1; done' 2> log &
  first_run=$!
  together run second deck -- sh -c ': > second_started; sleep 60' 2> second_log &
  wait_for_file first_started
  wait_for_file second_started
  ln -sfn second current
  : > moved
  expect_exit 1 wait $first_run
  expect_exit 0 together status second
  expect_text out 'deck: in attempt 1'
  kill $!
  expect_exit 143 wait $!
}

scene removed_group
scene moved_link
