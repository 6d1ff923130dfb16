#!/bin/sh
# solver.sh FROM TO EVERY
#
# A toy solver. In each of 20 rounds it sends its value to one neighbor and adds in the other's.
# It saves after every EVERY rounds. The solver named deck crashes once, in round 19.
set -eu
from=$1 to=$2 every=$3
scratch=$TOGETHER_SOLVER.scratch

round=0 value=$every
if [ -n "$TOGETHER_CHECKPOINT" ]; then read -r round value < "$TOGETHER_CHECKPOINT"; fi

while [ "$round" -lt 20 ]; do
  round=$((round + 1))
  echo "$value" > "$scratch"
  together send "$to" "$scratch"
  load=$(together receive "$from")
  value=$(((value * 3 + load) % 1000))

  if [ "$TOGETHER_SOLVER $TOGETHER_ATTEMPT $round" = "deck 1 19" ]; then kill -9 $$; fi
  if [ $((round % every)) = 0 ]; then
    echo "$round $value" > "$scratch"
    together save "$scratch"
  fi
done

rm -f "$scratch"
echo "$TOGETHER_SOLVER: $value"
