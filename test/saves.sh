#!/bin/sh
# A real save in the background, which a send overtakes while it's copying.
set -eu

head -c 500M /dev/zero > large
printf 'load 1250' > load
"$PROGRAM" init group a
timeout 100 "$PROGRAM" run group a --restarts 0 -- sh -exc '
  "$PROGRAM" save large 2> refusal &
  until [ -n "$(ls -A group/attempts/a.1)" ]; do :; done
  kill -STOP $!
  "$PROGRAM" send a load
  kill -CONT $!
  code=0
  wait $! || code=$?
  test $code = 1
  grep -q "nothing was saved" refusal
  "$PROGRAM" status group | grep -qx "a: in attempt 1; checkpoints kept: none"
  test -z "$(ls -A group/attempts/a.1)$(ls -A group/checkpoints)"

  "$PROGRAM" save large
  "$PROGRAM" status group | grep -qx "a: in attempt 1; checkpoints kept: 1"' 2> log ||
  { tail log; exit 1; }
