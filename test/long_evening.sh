#!/bin/sh
# Plays a very long evening with the built program, $PROGRAM. It runs in an empty folder.
set -eu

"$PROGRAM" train s > /dev/null

# Over thousands of hands, it takes the money of someone who always checks and calls.
yes c | head -n 20000 | "$PROGRAM" play s --seed 1 | tail -n 2 > evening
head -n 1 evening | grep -q 'You leave the table [0-9],[0-9]* coins down'

# It bluffs along the way, and they never do.
tail -n 1 evening | grep -qx '    "By my count, that.s [1-9][0-9]* bluffs from me and 0 from you\."'
