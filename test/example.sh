#!/bin/sh
# README.md's first example runs as shown, and gets the answers that it would have got with no crash.
set -eu
. "$(dirname "$0")/helpers.sh"

readme=$tests/../README.md
mkdir tmp
ln -s "$tests/../examples" examples
sed -n '/^    together init tmp.bridge /,/^$/p' "$readme" > shown
timeout 100 sh -e shown >> answers 2>> log

deck=4 cable=3 wind=6
for _ in $(seq 20); do
  set -- $((deck * 3 + wind)) $((cable * 3 + deck)) $((wind * 3 + cable))
  deck=$(($1 % 1000)) cable=$(($2 % 1000)) wind=$(($3 % 1000))
done
printf 'cable: %s\ndeck: %s\nwind: %s\n' "$cable" "$deck" "$wind" > expected
sort -u answers | diff expected -

# Deck crashes three rounds after it saved, so cable has always used a message that's then lost.
expect_text log "deck goes back to checkpoint 3: it crashed, and used wind's abandoned message 13"
expect_text log 'deck starts attempt 2 from checkpoint 3'
expect_text log 'cable starts attempt 2 from checkpoint 4'
expect_text log 'wind starts attempt 2 from checkpoint 2'
sed -n 's/^    \(together: .*\)/\1/p' "$readme" | while read -r line; do expect_text log "$line"; done

# It says nothing but what a sound recovery should, and leaves no file behind.
if grep -vxEf "$tests/news.patterns" log; then exit 1; fi
(cd tmp/bridge && rmdir attempts checkpoints checksums messages printing)
