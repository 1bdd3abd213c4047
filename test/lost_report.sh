#!/bin/sh
# Sends the output of the built program, $PROGRAM, to a full disk. It runs in an empty folder.
set -eu

example=$(dirname "$0")/../example
lost='axlecal: output was lost: "standard output": the disk is full'

# Runs the program, and expects exit code 3 and just this message.
expect_lost() {
  expected=$1
  shift
  code=0
  "$PROGRAM" "$@" > /dev/full 2> err || code=$?
  if [ "$code" != 3 ] || [ "$(cat err)" != "$expected" ]; then
    echo "$*: expected 3 and '$expected', but got $code and '$(cat err)'"
    exit 1
  fi
}

cp "$example/passes.csv" "$example/rules.txt" "$example/readings.csv" .
"$PROGRAM" fit passes.csv --rules rules.txt --out good.json > report

echo 'the last one' > 'my scale.json'
expect_lost "$lost; the new calibration was saved to ./my scale.json" \
  fit passes.csv --rules rules.txt --out './my scale.json'
cmp 'my scale.json' good.json

# None of these saves anything.
echo 'speed < 0' > backward.txt
expect_lost "$lost" fit passes.csv --rules backward.txt --out good.json
expect_lost "$lost" fit passes.csv --rules rules.txt
expect_lost "$lost" apply good.json readings.csv

# These would have passed, failed and been refused.
expect_lost "$lost" verify good.json "$example/fresh_passes.csv" --rules rules.txt --tolerance 10
expect_lost "$lost" verify good.json "$example/fresh_passes.csv" --rules rules.txt --tolerance 0.1
expect_lost "$lost" verify good.json "$example/fresh_passes.csv" --rules backward.txt --tolerance 10
cmp 'my scale.json' good.json
