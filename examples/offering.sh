#!/bin/sh
# offering.sh FROM TO EVERY
#
# A toy solver that offers to save. In each of 500 rounds it sends its value to one neighbor and
# adds in the other's. It saves after every EVERY rounds, and when it's told to. Deck crashes once.
set -eu
from=$1 to=$2 every=$3
scratch=$TOGETHER_SOLVER.scratch

# A save may fall between a round's send and its receive, so the state says which it has done.
round=0 has_sent=no value=$every
if [ -n "$TOGETHER_CHECKPOINT" ]; then
  read -r round has_sent value < "$TOGETHER_CHECKPOINT"
  echo "$TOGETHER_SOLVER resumes after round $round" >&2
fi

save() {
  echo "$round $has_sent $value" > "$scratch"
  together save "$scratch"
}

while [ "$round" -lt 500 ]; do
  if [ "$has_sent" = no ]; then
    echo "$value" > "$scratch"
    together send "$to" "$scratch"
    has_sent=yes
  fi

  code=0
  load=$(together receive "$from" --or-save) || code=$?
  case $code in
    0) round=$((round + 1)) has_sent=no value=$(((value * 3 + load) % 1009)) ;;
    6) save; continue ;;
    *) exit "$code" ;;
  esac

  if [ "$TOGETHER_SOLVER $TOGETHER_ATTEMPT $round" = "deck 1 495" ]; then kill -9 $$; fi
  if [ $((round % every)) = 0 ]; then save; fi
done

rm -f "$scratch"
echo "$TOGETHER_SOLVER: $value"
