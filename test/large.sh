#!/bin/sh
# Fits 100,000 passes, of which a tenth are wild, and applies and verifies on the same file. Then
# fits as many from an uneven plan.
set -eu

awk 'BEGIN {
  srand(1)
  print "load,reading,temperature,speed,acceleration"
  for (i = 1; i <= 100000; i++) {
    load = 2000 + int(10000 * rand())
    temperature = int(400 * rand()) / 10 - 5
    reading = (load + 100 * (rand() - 0.5) + 150 + 4 * temperature) / (0.5 + 0.001 * temperature)
    if (i % 10 == 0) reading = 40000 + 25000 * rand()
    print load "," reading "," temperature "," (i % 1000 == 1 ? 300 : 50) ",0"
  }
}' > passes.csv
echo 'speed <= 130' > rules.txt

"$PROGRAM" fit passes.csv --rules rules.txt --out scale.json > report
grep -qF 'Checked 100,000 passes against 1 rule, and excluded 100.' report
grep -qF '10,000 passes got no weight' report

# The table has each line once, in order, and changes nothing else.
"$PROGRAM" fit passes.csv --rules rules.txt --out again.json --table table.csv > again
cmp report again
cmp scale.json again.json
awk -F, 'NR > 1 {
    status = (NR - 1) % 1000 == 1 ? "excluded" : (NR - 1) % 10 == 0 ? "wild" : "used"
    if ($1 != NR || $10 != status) { print; bad = 1 }
  }
  END { exit bad || NR != 100001 }' table.csv

# The noise is at most 50, so any further error in a good row is the calibration's.
"$PROGRAM" apply scale.json passes.csv > loads.csv
awk -F, 'NR > 1 && (NR - 1) % 10 != 0 && ($6 - $1 > 53 || $1 - $6 > 53) { print; bad = 1 }
  END { exit bad || NR != 100001 }' loads.csv

# A verification counts every wild pass.
"$PROGRAM" verify scale.json passes.csv --rules rules.txt --tolerance 5 --require 89 > report
grep -qF 'Within 5%: 89,900 of 99,900 passes, with 88,911 needed for 89%.' report
[ "$(grep -c 'miss, extrapolated$' report)" = 10000 ]

# One truck on a cool day and another on a warm one, with a large zero offset and much noise.
awk 'BEGIN {
  srand(2)
  print "load,reading,temperature,speed,acceleration"
  for (i = 1; i <= 100000; i++) {
    load = i % 2 ? 8000 : 11000
    print load "," 1000000 + load + int(1001 * rand()) - 500 "," (i % 2 ? 1 : 21) + int(9 * rand()) ",50,0"
  }
}' > days.csv
"$PROGRAM" fit days.csv --rules rules.txt --out days.json > report
grep -qF 'of the 100,000 passes with weight' report
printf 'reading,temperature\n1011000,1\n' > cold.csv
"$PROGRAM" apply days.json cold.csv > loads.csv
awk -F, 'NR == 2 { is_near = $3 > 10900 && $3 < 11100 } END { exit !is_near }' loads.csv
