# What the scripts in this folder share. Each starts in an empty folder, with the built program in
# $PROGRAM, and keeps what its solvers' runs say in the file log.
tests=$(cd "$(dirname "$0")" && pwd)

mkdir commands
ln -s "$PROGRAM" commands/together
PATH=$PWD/commands:$PATH

fail() {
  echo "$1"
  if [ -e log ]; then cat log; fi
  exit 1
}

# The time in milliseconds.
now() { date +%s%3N; }

# Tries a command until it succeeds, for about a minute.
eventually() {
  for _ in $(seq 600); do
    if "$@"; then return; fi
    sleep 0.1
  done
  fail "this never came true: $*"
}

wait_for_file() { eventually test -e "$1"; }

# status_has GROUP PATTERN, where the pattern is for a whole line.
status_has() { together status "$1" | grep -qx "$2"; }

# Runs a command, saves what it prints in the files out and err, and checks its exit code.
expect_exit() {
  expected_code=$1
  shift
  code=0
  "$@" > out 2> err || code=$?
  [ "$code" = "$expected_code" ] ||
    fail "$*: expected exit code $expected_code, but got $code: $(cat err)"
}

# expect_text FILE TEXT
expect_text() { grep -qF -- "$2" "$1" || fail "expected '$2' in $1, but got: $(cat "$1")"; }

# Runs the function of this name in an empty folder and a shell of its own, so that it can't come to
# depend on another.
scene() {
  echo "scene: $1"
  mkdir "$1"
  (cd "$1"; "$1")
}
