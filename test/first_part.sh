#!/bin/sh
# Tests that the built program, $PROGRAM, prints the chance without waiting for the table of values.
set -eu

# Writes 3,360 lines that start with this keyword.
ten_years_of() {
  for year in $(seq 2030 2039); do
    for month in $(seq -w 1 12); do
      for day in $(seq -w 1 28); do echo "$1 $year-$month-$day sun 1% rain 99%"; done
    done
  done
}

# This is planned in a moment, but planning it again for each spare day takes minutes.
{
  echo 'weather sun rain'
  for n in $(seq 10 25); do echo "scene Exterior $n | sun"; done
  for n in $(seq 10 21); do echo "day 2027-05-$n sun 50% rain 50%"; done
  ten_years_of spare
} > slow

cat > expected <<END
16 scenes in 12 days, Mon 2027-05-10 to Fri 2027-05-21
Chance of finishing: 0% (exactly 0)

THIS SHOOT IS IMPOSSIBLE
There are more scenes than days.

SCENES
   Scene        Weather  Permit
END
n=10
for letter in A B C D E F G H I J K L M N O P; do
  echo "$letter  Exterior $n  sun      not needed"
  n=$((n + 1))
done >> expected
echo >> expected

mkfifo pipe
timeout 30 "$PROGRAM" slow > pipe &
running=$!
head -n "$(wc -l < expected)" pipe > out
kill "$running" 2> /dev/null || true
wait "$running" 2> /dev/null || true
diff expected out || { echo "the first part didn't arrive before the table was valued"; exit 1; }

if [ -w /dev/full ]; then
  code=0
  timeout 30 "$PROGRAM" slow > /dev/full 2> err || code=$?
  [ "$code" = 3 ] || { echo "expected a full disk to stop it with 3, but got $code"; exit 1; }
fi

# The rest of this report is more than a pipe holds, so a reader that only wants the chance is gone
# before it's written. That ends the command quietly.
{
  echo 'weather sun rain'
  echo 'scene Beach | sun'
  ten_years_of day | sed -n 1,1500p
} > long
{ code=0; "$PROGRAM" long 2> err || code=$?; echo "$code" > code; } | head -n 2 > out
grep -q '^Chance of finishing: ' out
[ "$(cat code)" = 141 ] && [ ! -s err ] || { echo "expected 141, but got $(cat code err)"; exit 1; }
