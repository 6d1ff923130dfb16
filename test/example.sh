#!/bin/sh
# README.md's example gets the answers that it would have got with no crash.
set -eu
. "$(dirname "$0")/helpers.sh"

example=$tests/../examples/solver.sh

# Deck crashes three rounds after it saved, so cable has always used a message that's then lost.
together init bridge deck cable wind
{
  timeout 100 together run bridge deck -- "$example" wind cable 4 &
  timeout 100 together run bridge cable -- "$example" deck wind 3 &
  timeout 100 together run bridge wind -- "$example" cable deck 6 &
  wait
} >> answers 2>> log

deck=4 cable=3 wind=6
for _ in $(seq 20); do
  set -- $((deck * 3 + wind)) $((cable * 3 + deck)) $((wind * 3 + cable))
  deck=$(($1 % 1000)) cable=$(($2 % 1000)) wind=$(($3 % 1000))
done
printf 'cable: %s\ndeck: %s\nwind: %s\n' "$cable" "$deck" "$wind" > expected
sort -u answers | diff expected -
expect_text log "deck goes back to checkpoint 3: it crashed, and used wind's abandoned message 13"
expect_text log 'deck starts attempt 2 from checkpoint 3'
expect_text log 'cable starts attempt 2 from checkpoint 4'
expect_text log 'wind starts attempt 2 from checkpoint 2'

# It says nothing but what a sound recovery should, and leaves no file behind.
if grep -vxEf "$tests/news.patterns" log; then exit 1; fi
rmdir bridge/attempts bridge/checkpoints bridge/checksums bridge/messages bridge/printing
