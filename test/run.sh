#!/bin/sh
# Tests the output and exit codes of the built program, $PROGRAM. It runs in an empty folder.
set -eu

# Runs a command, saves what it prints in the files out and err, and checks its exit code.
expect_exit() {
  expected_code=$1
  shift
  code=0
  "$@" > out 2> err || code=$?
  if [ "$code" != "$expected_code" ]; then
    echo "$*: expected exit code $expected_code, but got $code: $(cat err)"
    exit 1
  fi
}

expect_text() {
  grep -qF -- "$2" "$1" || { echo "expected '$2' in $1, but got: $(cat "$1")"; exit 1; }
}

cat > extensions.csv <<'END'
extension,owner,email,timeout
201,Ann Lee,ann@example.com,45
END

cat > events.csv <<'END'
time,event,call,extension,caller
2027-01-05T09:00:00Z,park,c1,201,555-0101
2027-01-05T09:00:45Z,recall,c1,201,
2027-01-05T09:01:00Z,hangup,c1,,
END

set -- --extensions extensions.csv --orbits 701-720 --from pbx@example.com

expect_exit 0 "$PROGRAM" events.csv "$@" --dry-run
expect_text out 'parked by 201 in orbit 701'
expect_text out '1 lost: rang back, and nobody answered'
expect_text out 'To: Ann Lee <ann@example.com>'

expect_exit 2 "$PROGRAM" missing.csv "$@" --dry-run
expect_text err 'no such file or folder'

expect_exit 0 "$PROGRAM" --help
expect_text out usage
