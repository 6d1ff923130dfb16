#!/bin/sh
# Real messages and checkpoints.
set -eu
. "$(dirname "$0")/helpers.sh"

# Large and empty files come through unchanged, from any working folder. A pipe is refused.
large_and_empty_files() {
  together init files writer reader
  mkdir elsewhere
  head -c 64M /dev/urandom > elsewhere/large
  : > elsewhere/empty
  mkfifo elsewhere/pipe
  expect_exit 0 timeout 100 together run files writer --restarts 1 -- sh -ec '
    cd elsewhere
    if [ -z "$TOGETHER_CHECKPOINT" ]; then together save large; exit 1; fi
    if together save pipe; then exit 1; fi
    together send reader "$TOGETHER_CHECKPOINT"
    together send reader empty'
  expect_exit 0 together run files reader -- sh -ec 'together receive writer; together receive writer'
  cmp out elsewhere/large
}

# Two of the longest names fit in the name of each file that a group makes.
longest_names() {
  first=$(printf 'a%.0s' $(seq 100))
  second=$(printf 'b%.0s' $(seq 100))
  echo one > message
  together init group "$first" "$second"
  expect_exit 0 together run group "$first" -- together send "$second" message
  expect_exit 0 together run group "$second" -- sh -ec '
    together save message; together receive "$0"' "$first"
  cmp out message
  expect_exit 2 together init other "${first}a"
}

# A message or a checkpoint that has gone missing is reported, and not skipped.
missing_files() {
  echo work > state
  together init damaged deck cable
  expect_exit 1 together run damaged deck --restarts 0 -- sh -ec '
    together send cable state; together save state; exit 1'
  rm damaged/messages/deck.cable.1.1 damaged/checkpoints/deck.1
  expect_exit 1 together run damaged cable --restarts 0 -- together receive deck
  expect_text err 'deck.cable.1.1": no such file'
  expect_exit 1 together run damaged deck -- true
  expect_text err 'deck.1": no such file'
}

scene large_and_empty_files
scene longest_names
scene missing_files
