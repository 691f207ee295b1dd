#!/bin/sh
# Trains with the built program, $PROGRAM, under the default rules and on real threads. It runs in
# an empty folder.
set -eu
. "$(dirname "$0")/helpers.sh"

# A perfect opponent is left with less than a hundredth of a coin.
train_one 58701d2717952abb
grep -q '^ *1,000  0\.00' report

for count in 2 3 4 7 11 121 1000; do check_threads "$count"; done
check_resuming 2

STET_CORES=1 "$PROGRAM" train one-core --threads 4 > /dev/null
cmp one one-core

# A long training gives the player that the plain version did, on one thread and on every core.
"$PROGRAM" train long --iterations 50000 --threads 1 | grep -q 'fingerprint is 4c81b25e7cc93990\.'
"$PROGRAM" train long-on-all --iterations 50000 > /dev/null
cmp long long-on-all

# Two runs at once, and a third that's killed, all on one save. They're long enough to overlap.
"$PROGRAM" train shared --iterations 50000 --threads 2 > /dev/null &
other=$!
timeout -s KILL 0.1 "$PROGRAM" train shared --iterations 50000 > /dev/null || [ $? = 137 ]
"$PROGRAM" train shared --iterations 50000 --threads 3 > /dev/null
wait "$other"
cmp long shared

# A closed pipe stops a training at its next report, and leaves a whole save.
{ "$PROGRAM" train piped --iterations 1000000 || echo $? > code; } | head -n 1 > /dev/null
grep -qx 141 code
"$PROGRAM" balance piped > /dev/null
