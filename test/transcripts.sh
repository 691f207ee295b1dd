#!/bin/sh
# Plays the built program, $PROGRAM, after a training, and compares all that it prints.
set -eu
transcripts=$(dirname "$0")/transcripts

# Takes a transcript's name, and the arguments that should print it.
check() {
  name=$1
  shift
  "$PROGRAM" "$@" > printed 2>&1
  diff "$transcripts/$name.txt" printed
}

# Takes a transcript's name, a save, a seed and the replies.
evening() {
  name=$1 save=$2 seed=$3
  shift 3
  printf '%b\n' "$@" | check "$name" play "$save" --seed "$seed"
}

check training train s
check balance balance s

# Training reports the same from a save of no iterations. After that, asking for fewer is refused,
# and asking for as many just reports.
"$PROGRAM" train again -n 0 > /dev/null
check training train again --threads 11
code=0
"$PROGRAM" train again -n 999 > printed 2> error || code=$?
[ "$code" = 1 ]
diff /dev/null printed
grep -q 'already had 1000 iterations' error
cmp s again
check already-trained train again -n 1000

# A reply may be a whole offer, but may have no other amount.
evening offer s 1 'bet 1' q
evening spacing s 1 check '  BET   2 ' 'Raise\tto 2' 'call 2' 'call 4' q
evening amounts s 1 'bet 2' 'check 0' c c 'call 1' 'call 02' 'c 2' 'call 2 coins' 'check 2' \
  'bet 4' 'raise 4' 'raise to' 'raise to 2' 'fold 0' 'raise to 4' q

# The seats alternate.
evening seats s 1 c c c c c c c c c c c c c c c c c c c c c c q

# A hand that ends in a fold isn't shown.
evening fold s 3 c f q

# A card that's folded unseen doesn't sway the later hands.
evening unseen s 2 c f c c c c f q

# The last word counts both players' bluffs, however you leave, but not in an unfinished hand.
evening both-bluff s 260 c c c b c c c b q
evening bluff-unfinished s 361 b b c c c c b q
evening bluffs-end-of-input s 639 b c b c b c r b

# A bluff that the cardsharp folds to was never shown, so it isn't counted.
evening bluff-folded-to s 27 c c b q

# A save's own rules are explained, and played by.
"$PROGRAM" train dear --cards 8 --ante 10 --bets 20,20,20 -n 37 -t 3 > /dev/null
check house-rules rules dear

"$PROGRAM" train uneven --ante 2 --bets 1,3,5 --knock 3,8 -n 100 > /dev/null
evening house-evening uneven 51 check 'bet 2' '?' 'bet 3' 'bet 5' 'call 1' check 'call 5' q

# With eight cards, a pour can beat exactly half of the others, and that's no bluff.
"$PROGRAM" train eight --cards 8 > /dev/null
evening bluff-half eight 1047 c c c b c c c b q
