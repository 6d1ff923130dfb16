#!/bin/bash
# Kills real solvers and their supervisors at random. Every message is a fresh random word, so the
# diaries agree at the end only if nothing abandoned was kept, and nothing was lost or repeated.
set -eu
export ROUNDS=40 SOLVERS='deck cable wind'

cat > solver <<'END'
set -eu
diary=$TOGETHER_SOLVER.diary
cat "${TOGETHER_CHECKPOINT:-/dev/null}" > "$diary"

# The first attempts die at a random moment, half of them by a kill of the supervisor.
maybe_die_soon() {
  if ((TOGETHER_ATTEMPT > 12 || RANDOM % 8)); then return; fi
  victim=$((RANDOM % 2 ? $$ : SUPERVISOR))
  (sleep "0.00$((RANDOM % 10))"; kill -9 "$victim") &
}

count() { grep -c "^$1 " "$diary" || true; }

while (($(count got) < 2 * ROUNDS || $(count sent) < 2 * ROUNDS)); do
  maybe_die_soon
  for peer in ${SOLVERS/$TOGETHER_SOLVER/}; do
    if (($(count "sent $peer") < ROUNDS)); then
      word=$RANDOM-$RANDOM-$RANDOM
      echo "$word" > "$diary.out"
      "$PROGRAM" send "$peer" "$diary.out"
      echo "sent $peer $word" >> "$diary"
    fi

    if ((RANDOM % 3 == 0)); then "$PROGRAM" save "$diary"; fi

    code=0
    word=$("$PROGRAM" receive "$peer" --wait 20ms) || code=$?
    case $code in
      0) echo "got $peer $word" >> "$diary" ;;
      3 | 4) ;;
      5) exit 5 ;;
      *) exit 1 ;;
    esac
  done
done
END

keep_running() {
  local code=137
  while ((code == 137)); do
    code=0
    timeout 200 sh -c 'SUPERVISOR=$$ exec "$PROGRAM" run bridge "$0" --restarts 12 -- bash solver' \
      "$1" || code=$?
  done
  return "$code"
}

"$PROGRAM" init bridge $SOLVERS
runs=()
for solver in $SOLVERS; do
  keep_running "$solver" 2>> log &
  runs+=($!)
done

failed=0
for run in "${runs[@]}"; do wait "$run" || failed=1; done
if ((failed)) || grep -q 'exited with 1$' log; then cat log; exit 1; fi

for sender in $SOLVERS; do
  for receiver in ${SOLVERS/$sender/}; do
    sed -n "s/^sent $receiver //p" "$sender.diary" > sent
    sed -n "s/^got $sender //p" "$receiver.diary" | diff sent -
    test "$(wc -l < sent)" = "$ROUNDS"
  done
done

grep -q 'goes back' log

# Nothing was said beyond the usual news, but for true reports of this script's kills: bash sees a
# supervisor die, and a killed solver leaves processes behind, which may be writing to it.
# A receive that's one of those loses its message.
of_kills=': +[0-9]+ Killed |that it left running were killed|"standard output": it.s closed'
of_kills+='|: its receive ended before printing all of it$'
if grep -vxEf "$(dirname "$0")/news.patterns" log | grep -vE "$of_kills"; then exit 1; fi

# Nothing is left in these.
rmdir bridge/attempts bridge/checkpoints bridge/checksums bridge/messages bridge/printing
