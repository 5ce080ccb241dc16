#!/bin/sh
# Runs each command of the built program, $PROGRAM, on a long history and on a large input.
set -eu

# 200 benchmarks with 2,000 builds of five timings, which all crept by 0.01% a build. Recording that
# a build at a time would take minutes, so this writes the saved form.
mkdir .creepwatch
awk 'BEGIN {
  printf "{\"name\":\"ci\",\"benchmarks\":{"
  for (benchmark = 1; benchmark <= 200; benchmark++) {
    printf "%s\"n%d\":{\"builds\":[", (benchmark > 1 ? "," : ""), benchmark
    for (build = 1; build <= 2000; build++) {
      time = 1000000 + 100 * build
      printf "%s{\"name\":\"b%d\",\"first_run\":[%d,%d,%d,%d,%d]}", (build > 1 ? "," : ""), build,
        time + 2, time - 1, time, time + 1, time - 2
    }
    printf "],\"references\":[{\"level\":1000300,\"builds_seen\":5,\"cause\":\"first\"}]}"
  }
  print "}}"
}' > .creepwatch/ci.json

awk 'BEGIN { for (benchmark = 1; benchmark <= 200; benchmark++) print "n" benchmark, "1.2us 1.2us 1.2us" }' > in
code=0
"$PROGRAM" record in -m ci -b b2001 > out || code=$?
[ "$code" = 1 ]
[ "$(grep -c 'a drift over builds b24 to b2001' out)" = 200 ]

# Replacing b3 moves each reference down to the timing after b2's median, and doing it again changes
# nothing.
sed 's/1.2us/1us/g' in > better
for copy in once twice; do
  code=0
  "$PROGRAM" record better --replace -m ci -b b3 > out || code=$?
  [ "$code" = 1 ]
  cp .creepwatch/ci.json "$copy"
done
[ "$(grep -o '"level":1000201,' once | wc -l)" = 200 ]
cmp once twice

"$PROGRAM" accept $(cut -d ' ' -f 1 in) -m ci -r 'years of features' > out
"$PROGRAM" check > out
[ "$(grep -c steady out)" = 200 ]
"$PROGRAM" history n200 -m ci > out
[ "$(grep -c '^b[0-9]' out)" = 2001 ]

# A change with 1,000 runs, and 20,000 bases of which only the last was recorded.
awk 'BEGIN {
  for (run = 1; run <= 1000; run++) {
    for (benchmark = 1; benchmark <= 200; benchmark++) print "n" benchmark, "2us 2us 2us" > ("run" run)
    close("run" run)
  }
}'
code=0
"$PROGRAM" compare run* -m ci $(seq -f '--base x%g' 19999) --base b1000 > out || code=$?
[ "$code" = 1 ]
[ "$(grep -c ': 1.100us -> 2.000us (+81.8%), slow in 1000 of 1000 runs' out)" = 200 ]

# 50,000 benchmarks, and one with 500,000 timings.
awk 'BEGIN {
  for (benchmark = 1; benchmark <= 50000; benchmark++) print "n" benchmark, "1ms 2ms 3ms"
  for (count = 1; count <= 500000; count++) print "long", count "ns"
}' > in
"$PROGRAM" record in -m wide -b b1 > out
[ "$(grep -c learning out)" = 50001 ]
grep -q '^long  *b1  *250.0us' out
"$PROGRAM" record in -m wide -b b1 > again 2> err
cmp out again
[ "$(cat err)" = 'creepwatch: ignored 50001 repeated runs' ]
"$PROGRAM" record in --replace -m wide -b b1 > again 2> err
cmp out again
[ ! -s err ]
"$PROGRAM" compare in - -m wide < in > out
[ "$(grep -c ' 2 .*learning (1 of 5)' out)" = 50001 ]
