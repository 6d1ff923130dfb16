#!/bin/sh
# Runs the ring of examples/offering.sh, in which deck crashes in round 495 of 500.
set -eu
. "$(dirname "$0")/helpers.sh"

# README.md shows the script that's run here.
sed -n '/^set -eu/,$p' "$tests/../examples/offering.sh" > shown
sed -n '/^    set -eu/,/^[A-Z]/p' "$tests/../README.md" | head -n -2 | sed 's/^    //' | diff shown -

# The solvers' `together` notes each save that counts.
mkdir noting
cat > noting/together <<'END'
#!/bin/sh
if [ "$1" != save ]; then exec "$PROGRAM" "$@"; fi
"$PROGRAM" "$@" && echo "$TOGETHER_SOLVER $TOGETHER_ATTEMPT $(cat "$2")" >> saves
END
chmod +x noting/together
PATH=$PWD/noting:$PATH

# ring DECK CABLE WIND, with how often each saves.
ring() {
  rm -rf ring saves answers log
  together init ring deck cable wind
  {
    timeout 200 together run ring deck -- "$tests/../examples/offering.sh" wind cable "$1" &
    timeout 200 together run ring cable -- "$tests/../examples/offering.sh" deck wind "$2" &
    timeout 200 together run ring wind -- "$tests/../examples/offering.sh" cable deck "$3" &
    wait
  } >> answers 2>> log

  deck=$1 cable=$2 wind=$3
  for _ in $(seq 500); do
    set -- $((deck * 3 + wind)) $((cable * 3 + deck)) $((wind * 3 + cable))
    deck=$(($1 % 1009)) cable=$(($2 % 1009)) wind=$(($3 % 1009))
  done
  printf 'cable: %s\ndeck: %s\nwind: %s\n' "$cable" "$deck" "$wind" > expected
  sort answers | diff expected - || fail 'the answers differ from those with no crash'

  last_saved=$(grep -c '^deck 1 ' saves)
  grep -qx "together: deck starts attempt 2 from checkpoint $last_saved" log ||
    fail "deck didn't resume from checkpoint $last_saved"
  if grep 'to the beginning' log; then exit 1; fi
  awk '/ resumes after round / && $NF < 488 { exit 1 }' log || fail 'a solver went back too far'
  if grep -v ' resumes after round ' log | grep -vxEf "$tests/news.patterns"; then exit 1; fi
}

# Only a 6 gets a solver to save between its send and its receive.
ring 7 11 13
grep -q ' yes ' saves || fail 'nobody was told to save'

ring 10 10 10
if grep ' yes ' saves; then fail 'solvers that save in step were told to save'; fi
