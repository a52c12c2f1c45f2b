#!/bin/sh
# Tests the output and exit codes of the built program, $PROGRAM. It runs in an empty folder.
set -eu

# Runs a command, saves what it prints in the files out and err, and checks its exit code.
expect_exit() {
  expected_code=$1
  shift
  code=0
  "$@" > out 2> err || code=$?
  if [ "$code" != "$expected_code" ]; then
    echo "$*: expected exit code $expected_code, but got $code: $(cat err)"
    exit 1
  fi
}

expect_text() {
  grep -qF -- "$2" "$1" || { echo "expected '$2' in $1, but got: $(cat "$1")"; exit 1; }
}

tr '|' '\001' > microwave.log <<'END'
8=FIX.4.4|35=D|49=FIRM|56=EXCH|34=1|52=20270108-09:30:00|11=A|54=1|55=ACME|38=100|44=10|
8=FIX.4.4|35=8|49=EXCH|56=FIRM|34=1|52=20270108-09:30:01|11=A|150=F|17=E1|32=30|31=10|14=30|
END
expect_exit 0 "$PROGRAM" microwave.log /dev/null
expect_text out 'final: 100 at 10.00, filled 30, open 70'

# The same fill comes again on the other link, through a pipe, and then a total that's too high.
expect_exit 1 "$PROGRAM" microwave.log /dev/stdin <<'END'
8=FIX.4.4|35=8|49=EXCH|56=FIRM|34=1|52=20270108-09:30:02|11=A|150=F|17=E1|32=30|31=10|14=30|
8=FIX.4.4|35=8|49=EXCH|56=FIRM|34=2|52=20270108-09:30:03|11=A|150=I|14=60|
END
expect_text out 'A: filled is 30, but the exchange says 60'

expect_exit 2 "$PROGRAM" microwave.log missing
expect_text err 'no such file or folder'

expect_exit 0 "$PROGRAM" --help
expect_text out usage
