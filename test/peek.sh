#!/bin/sh
# Real peeks at a large message that end before they've printed it, in a solver with no restarts.
set -eu
. "$(dirname "$0")/helpers.sh"

{ echo 'time 40'; head -c 3000000 /dev/urandom; } > large
mkfifo pipe

cat > solver <<'END'
set -eux
{ code=0; "$PROGRAM" receive a --peek || code=$?; echo $code > code; } | head -n 1 > first
test "$(cat first) $(cat code)" = 'time 40 1'

code=0
"$PROGRAM" receive a --peek > /dev/full || code=$?
test $code = 1

# Each of these is blocked on a pipe while its solver saves, and is then killed.
for signal in 9 15; do
  "$PROGRAM" receive a --peek > pipe &
  exec 4< pipe
  dd bs=1 count=1 of=first <&4
  "$PROGRAM" save first
  kill -$signal $!
  code=0
  wait $! || code=$?
  test $code = $((128 + signal))
  exec 4<&-
done

"$PROGRAM" save first
"$PROGRAM" status group | grep -q '^b: in attempt 1; checkpoints kept: 3$'
"$PROGRAM" receive a --peek > peeked
"$PROGRAM" receive a > received

# A solver may finish while a peek of its own is still printing.
"$PROGRAM" receive a --peek > pipe &
exec 4< pipe
dd bs=1 count=1 of=first <&4
END

"$PROGRAM" init group a b
timeout 100 "$PROGRAM" run group a -- sh -ec '"$PROGRAM" send b large; "$PROGRAM" send b large'
timeout 100 "$PROGRAM" run group b --restarts 0 -- sh solver 2> log || fail "b's run failed"
cmp peeked large
cmp received large
status_has group "b never read a's message 2"
