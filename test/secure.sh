#!/bin/sh
# Secures real solvers: a busy ring that's then killed, and a pair under a suspended `secure`.
set -eu
. "$(dirname "$0")/helpers.sh"

# This solver saves only when it's told to. It lists the rounds that it has done.
cat > solver <<'END'
set -eu
me=$TOGETHER_SOLVER round=0 has_sent=no
if [ -n "$TOGETHER_CHECKPOINT" ]; then read -r round has_sent < "$TOGETHER_CHECKPOINT"; fi
echo "$round" > "$me.began"
while :; do
  if [ $has_sent = no ]; then echo "$round" > "$me.out"; "$PROGRAM" send "$2" "$me.out"; fi
  has_sent=yes code=0
  got=$("$PROGRAM" receive "$1" --or-save) || code=$?
  case $code in
    0) test "$got" = "$round"; round=$((round + 1)) has_sent=no; echo "$round" >> "$me.rounds" ;;
    6) echo "$round $has_sent" > "$me.out"; "$PROGRAM" save "$me.out" ;;
    *) exit $code ;;
  esac
done
END

start() {
  timeout 200 sh -c 'echo $$ > "$0.pid"; exec "$PROGRAM" run ring "$0" --restarts 0 -- sh solver "$@"' \
    "$@" 2>> log &
}

is_busy() { [ -e "$1.rounds" ] && [ "$(wc -l < "$1.rounds")" -ge 5 ]; }

"$PROGRAM" init ring a b c
for solver in a b c; do echo 0 > $solver.secured; done
for _ in 1 2 3 4 5; do
  rm -f ./*.rounds
  start a c b; start b a c; start c b a
  for solver in a b c; do eventually is_busy $solver; done
  for solver in a b c; do
    [ "$(cat $solver.began)" -ge "$(cat $solver.secured)" ] || fail "$solver lost secured work"
    tail -n 1 $solver.rounds > $solver.secured
  done

  "$PROGRAM" secure ring --wait 60s > first &
  "$PROGRAM" secure ring --wait 60s > second
  wait $!
  [ "$(cat first second)" = "$(printf 'secured\nsecured')" ] || fail 'secure printed something else'
  kill -9 $(cat a.pid b.pid c.pid)
  wait
done

# Solver b crashes, restarts and saves, all while `secure` is held.
"$PROGRAM" init pair a b
until_told='until [ -e "$0" ]; do sleep 0.1; done'
timeout 200 "$PROGRAM" run pair a -- sh -c "$until_told" finish 2> log &
timeout 200 "$PROGRAM" run pair b -- sh -c '
  if [ "$TOGETHER_ATTEMPT" = 2 ]; then "$PROGRAM" save solver; exec sh -c "$0" finish; fi
  sh -c "$0" crash; exit 1' "$until_told" 2>> log &
for solver in a b; do eventually status_has pair "$solver: in attempt 1;.*"; done

"$PROGRAM" secure pair --wait 200s > out 2> err &
securing=$!
eventually status_has pair 'b is asked to save'
kill -STOP $securing
: > crash
eventually status_has pair 'b: in attempt 2; checkpoints kept: 1'
kill -CONT $securing
code=0
wait $securing || code=$?
: > finish
wait
[ $code = 1 ] && [ ! -s out ] || fail "secure exited with $code"
grep -qx 'together: work from before the request was lost: b' err
