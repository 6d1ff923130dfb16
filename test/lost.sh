#!/bin/sh
# Real receives that end before they've printed their message, in solvers that take no notice.
set -eu
. "$(dirname "$0")/helpers.sh"

printf one > one
printf two > two
head -c 1000000 /dev/urandom > large
mkfifo pipe

# Attempt 1 sends itself $1 and two, saves, and then does $2. Attempt 2 receives both messages.
cat > solver <<'END'
if [ "$TOGETHER_ATTEMPT" = 1 ]; then
  "$PROGRAM" send a "$1"; "$PROGRAM" send a two; "$PROGRAM" save two
  eval "$2"
  exit 0
fi

"$PROGRAM" receive a > first && "$PROGRAM" receive a > second
END

# try RESTARTS MESSAGE COMMANDS
try() {
  rm -rf group first second
  : > codes
  "$PROGRAM" init group a
  code=0
  timeout 100 "$PROGRAM" run group a --restarts "$1" -- sh solver "$2" "$3" > out 2> log || code=$?
}

expect_replay() {
  try 1 "$1" "$2"
  [ "$code" = 0 ] || fail "$2: run exited with $code"
  grep -q "a lost a's message 1" log || fail "$2: the loss wasn't reported"
  grep -q 'a starts attempt 2 from checkpoint 1' log || fail "$2: there was no restart"
  cmp first "$1"
  cmp second two

  try 0 "$1" "$2"
  [ "$code" = 1 ] || fail "$2: with no restarts, run exited with $code"
  status_has group 'a: waiting at checkpoint 1;.*'
}

# This starts a receive, and returns once it's blocked on a pipe, which is left open as 4.
blocked='"$PROGRAM" receive a > pipe & exec 4< pipe; dd bs=1 count=1 of=first <&4'

expect_replay one 'trap "" TERM
  "$PROGRAM" receive a > /dev/full; echo $? >> codes
  for command in "receive a" "save two" "send a two"; do "$PROGRAM" $command; echo $? >> codes; done'
[ "$(paste -sd " " codes)" = '1 5 5 5' ] || fail "the commands exited with $(paste -sd " " codes)"

expect_replay one '"$PROGRAM" receive a > /dev/full'
expect_replay one '"$PROGRAM" receive a > /dev/full; exit 1'
expect_replay large '"$PROGRAM" receive a | head -c 1'
expect_replay large "$blocked"'; kill -9 $!; wait'
expect_replay large "$blocked"'; kill -9 $!; sleep 200'
expect_replay large "$blocked"

# A receive that's only slow spoils nothing.
try 0 large "$blocked"'; sleep 2
  "$PROGRAM" send a one && "$PROGRAM" receive a > second && cat <&4 >> first && wait $! || exit 1'
[ "$code" = 0 ] || fail "a slow reader's run exited with $code"
cmp first large
cmp second two
