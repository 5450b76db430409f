#!/bin/sh
# Runs the built program, $PROGRAM, on a realistic shoot and on the most scenes that it allows.
set -eu

expect_line() {
  grep -q -- "$1" out || { echo "expected '$1', but got: $(head -40 out)"; exit 1; }
}

examples="$(dirname "$0")/../examples"
"$PROGRAM" < "$examples/lighthouse.shoot" > out
expect_line '^Chance of finishing: 82.55% (exactly 66041232269669/80000000000000)$'
expect_line '^Extra day  *Sun 2027-05-09  85.72%  3.17%  25363986766971/800000000000000$'
expect_line '^Extra day, with permit for C  *Sun 2027-05-09  89.57% '
expect_line '^Extra day, with permit for CD  *Sun 2027-05-09  90.44% '
diff "$examples/lighthouse.report" out

# Twenty scenes need twenty sunny days, which is 1 run of weather in 2^20. An extra day makes that
# 22 in 2^21.
echo 'weather sun rain' > largest
for n in $(seq 10 29); do
  echo "day 2027-05-$n sun 50% rain 50%"
  echo "scene Exterior $n | sun"
done >> largest
"$PROGRAM" largest > out
expect_line '^Chance of finishing: <0.01% (exactly 1/1048576)$'
expect_line '^Extra day .* 5/524288$'
expect_line '^ABCDEFGHIJKLMNOPQRST  *<0.01%  A  *lost$'
expect_line '^T  *50.00%  T  *lost$'
