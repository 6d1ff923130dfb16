#!/bin/sh
# Tests the output and exit codes of the built program, $PROGRAM. It runs in an empty folder.
set -eu
. "$(dirname "$0")/helpers.sh"

example=$tests/../examples/solver.sh

# README.md's example gets the answers that it would have got with no crash.
# Deck crashes three rounds after it saved, so cable has always used a message that's then lost.
together init bridge deck cable wind
{
  timeout 100 together run bridge deck -- "$example" wind cable 4 &
  timeout 100 together run bridge cable -- "$example" deck wind 3 &
  timeout 100 together run bridge wind -- "$example" cable deck 6 &
  wait
} >> answers 2>> log

deck=4 cable=3 wind=6
for _ in $(seq 20); do
  set -- $((deck * 3 + wind)) $((cable * 3 + deck)) $((wind * 3 + cable))
  deck=$(($1 % 1000)) cable=$(($2 % 1000)) wind=$(($3 % 1000))
done
printf 'cable: %s\ndeck: %s\nwind: %s\n' "$cable" "$deck" "$wind" > expected
sort -u answers | diff expected -
expect_text log "deck goes back to checkpoint 3: it crashed, and used wind's abandoned message 13"
expect_text log 'deck starts attempt 2 from checkpoint 3'
expect_text log 'cable starts attempt 2 from checkpoint 4'
expect_text log 'wind starts attempt 2 from checkpoint 2'

# It says nothing but what a sound recovery should, and leaves no file behind.
if grep -vxEf "$tests/news.patterns" log; then exit 1; fi
rmdir bridge/attempts bridge/checkpoints bridge/checksums bridge/messages bridge/printing

# Large and empty files come through unchanged, from any working folder. A pipe is refused.
together init files writer reader
mkdir elsewhere
head -c 64M /dev/urandom > elsewhere/large
: > elsewhere/empty
mkfifo elsewhere/pipe
expect_exit 0 timeout 100 together run files writer --restarts 1 -- sh -ec '
  cd elsewhere
  if [ -z "$TOGETHER_CHECKPOINT" ]; then together save large; exit 1; fi
  if together save pipe; then exit 1; fi
  together send reader "$TOGETHER_CHECKPOINT"
  together send reader empty'
expect_exit 0 together run files reader -- sh -ec 'together receive writer; together receive writer'
cmp out elsewhere/large

# A killed supervisor takes all of its solver's processes with it, even one in another session,
# before the next attempt starts.
together init tree deck
together run tree deck -- sh -c 'setsid flock held sh -c ": > ready; sleep 60" & wait' 2> log &
wait_for_file ready
kill -9 $!
expect_exit 0 together run tree deck --restarts 0 -- flock --nonblock held true
expect_text err 'deck goes back to the beginning: it crashed'

# The solver's own processes hold its lock, and one that exits with 0 when it's stopped hasn't
# finished.
together init stopped deck
together run stopped deck -- sh -ec '
  test /proc/self/fd/3 -ef stopped/alive/deck
  trap "exit 0" TERM
  : > trapped
  sleep 60 & wait' 2> log &
wait_for_file trapped
kill $!
expect_exit 143 wait $!
expect_exit 0 together recover stopped
expect_text err 'deck goes back to the beginning: it crashed'

# A solver that saves when it's told to stop loses no message, though the same signal reaches a
# receive that's half done.
together init notice deck cable
expect_exit 0 together run notice deck -- together send cable elsewhere/large
together run notice cable -- sh -c '
  trap "told=yes" TERM
  together receive deck > elsewhere/pipe &
  exec < elsewhere/pipe
  dd bs=1 count=1 > got
  : > receiving
  until [ "$told" ]; do sleep 0.1; done
  cat >> got
  wait $! || : > got
  together save got' 2> log &
wait_for_file receiving
kill $!
expect_exit 143 wait $!
expect_exit 0 together run notice cable -- sh -c '
  cat "$TOGETHER_CHECKPOINT"; together receive deck || test $? = 4'
cmp out elsewhere/large

# A solver that's left over from a group that was removed can't send in the one that took its place.
# Its supervisor is suspended, as by Ctrl-Z, which doesn't reach the solver.
together init again deck cable
together run again deck -- sh -c '
  : > old_started
  until [ -e new_started ]; do sleep 0.1; done
  together send cable expected
  : > old_sent' 2> log &
old_run=$!
wait_for_file old_started
kill -STOP $old_run
rm -r again
together init again deck cable
expect_exit 0 timeout 100 together run again deck -- sh -c '
  : > new_started
  until [ -e old_sent ]; do sleep 0.1; done'
kill -9 $old_run
expect_exit 0 together run again cable --restarts 0 -- sh -c 'together receive deck; test $? = 4'

# Nor does a supervisor finish another group's solver, once a link leads to that group.
together init first deck
together init second deck
ln -s first current
together run current deck -- sh -c ': > first_started; until [ -e moved ]; do sleep 0.1; done' 2> log &
first_run=$!
together run second deck -- sh -c ': > second_started; sleep 60' 2> second_log &
wait_for_file first_started
wait_for_file second_started
ln -sfn second current
: > moved
expect_exit 1 wait $first_run
expect_exit 0 together status second
expect_text out 'deck: in attempt 1'
kill $!
expect_exit 143 wait $!

# A supervisor that fails stops its solver gently. A save then counts in the solver's own group, and
# an exit with 0 isn't a finish.
together init this deck
together init that deck
cp -r that untouched
ln -s this link
together run link deck -- sh -c '
  trap "together save expected; exit 0" TERM
  : > this_started
  sleep 60 & wait' 2> log &
wait_for_file this_started
ln -sfn that link
expect_exit 1 wait $!
expect_text log 'was removed or replaced'
expect_exit 0 together status this
expect_text out 'deck: in attempt 1; checkpoints kept: 1'
diff -r that untouched

# One that carries on has its 5 s, and is then killed.
together init garbled deck
together run garbled deck -- sh -c '
  trap "echo TERM >> noted" TERM
  : > garbled_started
  for _ in $(seq 600); do sleep 0.1; done' 2> log &
wait_for_file garbled_started
began=$(date +%s)
echo '[' > garbled/ledger.json
expect_exit 1 wait $!
took=$(($(date +%s) - began))
expect_text log 'ledger.json" is damaged'
[ "$(cat noted)" = TERM ] && [ $took -ge 5 ] && [ $took -le 15 ] || { echo "it took $took s"; exit 1; }

# A recovery whose report nobody is reading, as under a pager, holds nobody else up.
together init paged deck cable
together run paged deck -- sh -c ': > paged_started; sleep 60' 2> log &
wait_for_file paged_started
kill $!
expect_exit 143 wait $!
mkfifo pager
exec 4<> pager
dd if=/dev/zero of=pager bs=1 oflag=nonblock 2> log || true  # This ends once the pipe is full.
cp paged/ledger.json crashed.json
timeout 100 together recover paged 2> pager 4<&- &
expect_exit 0 timeout 60 sh -c 'while cmp -s paged/ledger.json crashed.json; do sleep 0.1; done'
expect_exit 0 timeout 20 together run paged cable -- true
kill $!

# Nor does a full pipe keep a signal from a solver.
together init muted deck
mkfifo muffler
exec 4<> muffler
together run muted deck -- sh -c '
  trap ": > muted_told; exit 1" TERM
  : > muted_started
  sleep 60 & wait' 2> muffler 4<&- &
wait_for_file muted_started
read -r _ <&4
dd if=/dev/zero of=muffler bs=1 oflag=nonblock 2> log || true
kill $!
wait_for_file muted_told
exec 4<&-
expect_exit 143 wait $!

# A finish waits for room. A limit on the size of files stands in for a full disk, and a pipe keeps
# the log clear of it.
together init cramped deck
mkfifo news
cat news > log &
logger=$!
together run cramped deck --restarts 0 -- sh -c '
  : > cramped_started
  until [ -e limited ]; do sleep 0.1; done' 2> news &
wait_for_file cramped_started
prlimit --pid $! --fsize=0:
: > limited
expect_exit 0 timeout 60 sh -c 'until grep -q "waiting for room" log; do sleep 0.1; done'
sleep 1
expect_exit 0 together status cramped
expect_text out 'if deck crashes now'
prlimit --pid $! --fsize=unlimited:
expect_exit 0 wait $!
wait $logger
test "$(grep -c 'waiting for room' log)" = 1

together init typo deck
expect_exit 1 together run typo deck -- ./missing
expect_text err "can't start deck: no such file or folder"

# A message or a checkpoint that has gone missing is reported, and not skipped.
together init damaged deck cable
expect_exit 1 together run damaged deck --restarts 0 -- sh -ec '
  together send cable expected; together save expected; exit 1'
rm damaged/messages/deck.cable.1.1 damaged/checkpoints/deck.1
expect_exit 1 together run damaged cable --restarts 0 -- together receive deck
expect_text err 'deck.cable.1.1": no such file'
expect_exit 1 together run damaged deck -- true
expect_text err 'deck.1": no such file'
