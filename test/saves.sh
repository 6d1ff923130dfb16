#!/bin/sh
# A real save in the background, which a send or another save overtakes while it's copying.
set -eu

head -c 500M /dev/zero > large
printf 'load 1250' > load
"$PROGRAM" init group a
timeout 100 "$PROGRAM" run group a --restarts 0 -- sh -exc '
  "$PROGRAM" save large 2> refusal &
  until [ -n "$(ls -A group/attempts/a.1)" ]; do :; done
  kill -STOP $!
  "$PROGRAM" send a load
  kill -CONT $!
  code=0
  wait $! || code=$?
  test $code = 1
  grep -q "nothing was saved" refusal
  "$PROGRAM" status group | grep -qx "a: in attempt 1; checkpoints kept: none"
  test -z "$(ls -A group/attempts/a.1)$(ls -A group/checkpoints)"

  "$PROGRAM" save large
  "$PROGRAM" status group | grep -qx "a: in attempt 1; checkpoints kept: 1"' 2> log ||
  { tail log; exit 1; }

# A later save that has been secured stays, and is what the solver resumes from.
printf 'step 10' | dd of=large conv=notrunc status=none
printf 'step 20' > small
"$PROGRAM" init later a
timeout 100 "$PROGRAM" run later a --restarts 1 -- sh -exc '
  if [ "$TOGETHER_ATTEMPT" = 2 ]; then exec cmp small "$TOGETHER_CHECKPOINT"; fi
  "$PROGRAM" save large 2> refusal &
  slow=$!
  until [ -n "$(ls -A later/attempts/a.1)" ]; do :; done
  kill -STOP $slow
  "$PROGRAM" secure later > verdict &
  "$PROGRAM" receive a --or-save || test $? = 6
  "$PROGRAM" save small
  wait $!
  kill -CONT $slow
  wait $slow || echo $? > code
  ls -A later/attempts/a.1 later/checkpoints > left
  exit 1' 2> log || { tail log; exit 1; }
test "$(cat verdict code)" = "$(printf 'secured\n1')"
grep -q 'nothing was saved' refusal
grep -q 'a starts attempt 2 from checkpoint 1' log
test "$(grep -v -e : -e '^$' left)" = a.1
