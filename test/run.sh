#!/bin/sh
# Trains with the built program, $PROGRAM, on real threads. It runs in an empty folder.
set -eu

started=$(date +%s)
"$PROGRAM" train one --threads 1 > report
if [ $(($(date +%s) - started)) -gt 30 ]; then
  echo "a thousand iterations should take seconds"
  exit 1
fi

# A perfect opponent is left with less than a hundredth of a coin, and the player is the one that
# every other machine gets.
grep -q '^ *1,000  0\.00' report
grep -q 'fingerprint is 58701d2717952abb\.' report

for threads in 2 3 4 7 11 121 1000; do
  "$PROGRAM" train "threads-$threads" --threads "$threads" > /dev/null
  cmp one "threads-$threads"
done

STET_CORES=1 "$PROGRAM" train one-core --threads 4 > /dev/null
cmp one one-core

"$PROGRAM" train resumed --iterations 333 --threads 3 > /dev/null
"$PROGRAM" train resumed --iterations 1000 --threads 2 > /dev/null
cmp one resumed

# A long training gives the player that the plain version did, on one thread and on every core.
"$PROGRAM" train long --iterations 50000 --threads 1 | grep -q 'fingerprint is 4c81b25e7cc93990\.'
"$PROGRAM" train long-on-all --iterations 50000 > /dev/null
cmp long long-on-all

# Two runs at once, and a third that's killed, all on one save. They're long enough to overlap.
"$PROGRAM" train shared --iterations 50000 --threads 2 > /dev/null &
other=$!
timeout -s KILL 0.1 "$PROGRAM" train shared --iterations 50000 > /dev/null || [ $? = 137 ]
"$PROGRAM" train shared --iterations 50000 --threads 3 > /dev/null
wait "$other"
cmp long shared

# Over thousands of hands, it takes the money of someone who always checks and calls.
yes c | head -n 20000 | "$PROGRAM" play one --seed 1 | tail -n 2 > evening
head -n 1 evening | grep -q 'You leave the table [0-9],[0-9]* coins down'

# It bluffs along the way, and they never do.
tail -n 1 evening | grep -qx '    "By my count, that.s [1-9][0-9]* bluffs from me and 0 from you\."'
