#!/bin/sh
# Tests the output and exit codes of the built program, $PROGRAM. It runs in an empty folder.
set -eu

# Runs a command, saves what it prints in the files out and err, and checks its exit code.
expect_exit() {
  expected_code=$1
  shift
  code=0
  "$@" > out 2> err || code=$?
  if [ "$code" != "$expected_code" ]; then
    echo "$*: expected exit code $expected_code, but got $code: $(cat err)"
    exit 1
  fi
}

expect_text() {
  grep -qF -- "$2" "$1" || { echo "expected '$2' in $1, but got: $(cat "$1")"; exit 1; }
}

examples=$(dirname "$0")/../examples

expect_exit 0 "$PROGRAM" "$examples/maple-street.json"
expect_text out 'Recommended: a grant of 10 tokens, no dues and no cap.'

# The report is the same on every run, however the work is shared among the cores.
mv out first
expect_exit 0 "$PROGRAM" - < "$examples/maple-street.json"
diff first out

# This is slow/study.sh with fewer trials and years. The checksum is from before the tuning.
expect_exit 0 "$PROGRAM" "$examples/large-circle.json" \
  --grants 1-30 --dues 0-6 --caps none,15,20,25,30 --trials 33 --years 2 --all
cksum < out > checksum
expect_text checksum '1684422318 72167'

# With six times the example's reserves, only grants of 52 and 53 give every kind 85%.
awk '/"reserve"/ { $2 = $2 * 6 ","; $4 = $4 * 6 "," } 1' "$examples/maple-street.json" > rich.json
expect_exit 0 "$PROGRAM" rich.json --min-success 85
expect_text out 'Recommended: a grant of 52 tokens, no dues and no cap.'
cksum < out > checksum
expect_text checksum '3349631932 10879'

# This is README.md's second rescue. The first is in slow/rescue.sh.
expect_exit 0 "$PROGRAM" "$examples/seized-up.json" --top-ups 0,5-10 --levies 1 --grants 10
expect_text out "Recommended: a top-up of 7 now, a newcomer's grant of 10 tokens, no dues and no cap."
expect_text out 'The circle holds 111 tokens today, and would start with 405.'

expect_exit 1 "$PROGRAM" "$examples/maple-street.json" --min-success 80
expect_text out 'No recommendation'

expect_exit 2 "$PROGRAM" missing
expect_text err 'no such file or folder'

expect_exit 0 "$PROGRAM" --help
expect_text out usage
expect_text out '--prefer-plain N'
expect_text out "mostly scaled to the families' plenty"
expect_text out 'one change away from the featured one'
