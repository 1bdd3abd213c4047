#!/bin/sh
# Tests the output and exit codes of the built program, $PROGRAM. It runs in an empty folder.
set -eu

# Runs a command, saves what it prints in the files out and err, and checks its exit code.
expect_exit() {
  expected_code=$1
  shift
  code=0
  "$@" > out 2> err || code=$?
  if [ "$code" != "$expected_code" ]; then
    echo "$*: expected exit code $expected_code, but got $code: $(cat err)"
    exit 1
  fi
}

expect_text() {
  grep -qF -- "$2" "$1" || { echo "expected '$2' in $1, but got: $(cat "$1")"; exit 1; }
}

example=$(dirname "$0")/../example

expect_exit 0 "$PROGRAM" fit "$example/passes.csv" --rules "$example/rules.txt" --out scale.json
expect_text out 'line 5: speed is 212, which breaks "top speed: speed <= 130"'
expect_text out 'line 9 is wild'
expect_text out 'root mean square  25.7'

# The example's scale is made up, so this truck's true load is known to be 7605.
expect_exit 0 "$PROGRAM" apply scale.json "$example/readings.csv"
awk -F, '$1 == "A17" && $4 > 7575 && $4 < 7635 { found = 1 } END { exit !found }' out
expect_text out 'temperature outside the calibrated range'

# The fresh passes are from the same scale. Verifying leaves every file as it was.
mkdir site
cp scale.json "$example/fresh_passes.csv" "$example/rules.txt" site
cp -R site site_before
expect_exit 0 "$PROGRAM" verify site/scale.json site/fresh_passes.csv --rules site/rules.txt \
  --tolerance 10
expect_text out 'Within 10%: 20 of 20 passes, with 19 needed for 95%.'
expect_text out 'Verdict: pass'
expect_exit 4 "$PROGRAM" verify site/scale.json site/fresh_passes.csv --rules site/rules.txt \
  --tolerance 0.1
expect_text out 'Verdict: fail'
expect_text err 'the scale failed verification'
diff site site_before

# No pass survives this rule, and the refusal leaves the calibration as it was.
cp scale.json before.json
echo 'speed < 0' > backward.txt
expect_exit 1 "$PROGRAM" fit "$example/passes.csv" --rules backward.txt --out scale.json
expect_text out 'Refused to fit'
cmp scale.json before.json

# A link to an input is still that input.
cp "$example/passes.csv" passes.csv
ln -s passes.csv link.json
expect_exit 2 "$PROGRAM" fit passes.csv --rules "$example/rules.txt" --out link.json
expect_exit 2 "$PROGRAM" fit passes.csv --rules "$example/rules.txt" --table link.json
cmp passes.csv "$example/passes.csv"

# A link to a missing file can't make the calibration replace the table unnoticed.
ln -s new.csv new.json
expect_exit 3 "$PROGRAM" fit passes.csv --rules "$example/rules.txt" --table new.csv --out new.json
expect_text err "couldn't save the calibration: new.json holds the table"
expect_text new.csv broken_rules

expect_exit 2 "$PROGRAM" fit missing.csv --rules rules.txt
expect_text err 'no such file or folder'

expect_exit 0 "$PROGRAM" --help
expect_text out usage
