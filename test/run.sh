#!/bin/sh
# Tests the output and exit codes of the built program, $PROGRAM. It runs in an empty folder.
set -eu

# Runs a command, saves what it prints in the files out and err, and checks its exit code.
expect_exit() {
  expected_code=$1
  shift
  code=0
  "$@" > out 2> err || code=$?
  if [ "$code" != "$expected_code" ]; then
    echo "$*: expected exit code $expected_code, but got $code: $(cat err)"
    exit 1
  fi
}

expect_text() {
  grep -qF -- "$2" "$1" || { echo "expected '$2' in $1, but got: $(cat "$1")"; exit 1; }
}

examples=$(dirname "$0")/../examples
expect_exit 0 "$PROGRAM" unpack "$examples/hearing.txt"
expect_text out '42:1      2 miles outside the line.'

expect_exit 0 "$PROGRAM" turns "$examples/hearing.txt"
expect_text out 'answer by INGRID BERG (after 44:5-6): About 40 minutes.'

expect_exit 1 "$PROGRAM" check "$examples/hearing.txt" "$examples/draft.txt" --corrected corrected
expect_text out '6 quotations: 1 confirmed, 2 corrected, 1 located, 2 misquoted'
expect_exit 1 "$PROGRAM" check "$examples/hearing.txt" corrected
expect_text out '6 quotations: 3 confirmed, 1 located, 2 misquoted'

echo '"thick fog"' | expect_exit 0 "$PROGRAM" check "$examples/hearing.txt" -
expect_text out 'LOCATED 45:2'

expect_exit 1 "$PROGRAM" check-days "$examples/brief.txt" 1 "$examples/mon.txt" 2 "$examples/tue.txt" \
  --corrected corrected
expect_text out '4 quotations: 1 confirmed, 2 corrected, 1 doubtful'
expect_exit 1 "$PROGRAM" check-days - 2 "$examples/tue.txt" 1 "$examples/mon.txt" < corrected
expect_text out '4 quotations: 3 confirmed, 1 doubtful'

# An input is no less an input for being redirected.
cp "$examples/hearing.txt" "$examples/draft.txt" .
expect_exit 2 "$PROGRAM" check - draft.txt --corrected hearing.txt < hearing.txt
expect_text err 'would overwrite standard input'
expect_exit 2 "$PROGRAM" check hearing.txt - --corrected draft.txt < draft.txt
expect_exit 2 "$PROGRAM" check-days - 1 hearing.txt --corrected draft.txt < draft.txt
cmp hearing.txt "$examples/hearing.txt"
cmp draft.txt "$examples/draft.txt"
expect_exit 1 "$PROGRAM" check hearing.txt - --corrected corrected < draft.txt

expect_exit 2 "$PROGRAM" unpack missing
expect_text err 'no such file or folder'

expect_exit 0 "$PROGRAM" --help
expect_text out usage
