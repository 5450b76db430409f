#!/bin/sh
# Runs the built program, $PROGRAM, with pickup lines: on a realistic shoot, and on the most scenes
# at the highest cost.
set -eu

expect_line() {
  grep -q -- "$1" out || { echo "expected '$1', but got: $(head -60 out)"; exit 1; }
}

{ cat "$(dirname "$0")/../examples/lighthouse.shoot"; echo 'pickup 2000'; } | "$PROGRAM" > out
expect_line '^Chance of finishing: 82.55% (exactly 66041232269669/80000000000000)$'
expect_line ' wait\*$'
if grep -w lost out; then echo 'a sheet with costs says "lost"'; exit 1; fi

# On the last day, Cliff picnic may be all that's left, with or without a scene that has run out.
expect_line '^B  *40.00%  B  *wait\*  wait\*$'
expect_line '^B+  *0%  B\*  *wait\*  wait\*$'
expect_line '^Ignore ACDE: no permit left\.$'
expect_line '^If an ignored scene is unshot, your chance is 0%, whatever your row says\.$'
if sed -n '/^Mon 2027-05-17/,$p' out | grep '^[A-T]*[ACDE]'; then
  echo 'a row shows a scene that has run out'
  exit 1
fi

# Twenty scenes in twenty days leave a pickup for each wet day, which is ten on average. An extra
# day saves one if it's sunny, unless all the others were too.
printf 'weather sun rain\npickup 999999999\n' > largest
for n in $(seq 10 29); do
  echo "day 2027-05-$n sun 50% rain 50%"
  echo "scene Exterior $n | sun"
done >> largest
"$PROGRAM" largest > out
expect_line '^Extra day .*  499999522.66  5/524288$'
expect_line '^Expected cost: 9999999990.00 (exactly 9999999990)$'
expect_line '^T  Exterior 29  999999999  >99.99%  1048575/1048576$'
expect_line '^A  Exterior 10  999999999   <0.01%  1/1048576$'
expect_line '^ABCDEFGHIJKLMNOPQRST  *<0.01%  A  *wait\*$'
expect_line '^ABCDEFGHIJKLMNOPQRST  *0%  A\*  *wait\*$'
