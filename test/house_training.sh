#!/bin/sh
# Trains with the built program, $PROGRAM, under house rules and on real threads. It runs in an empty
# folder.
set -eu
. "$(dirname "$0")/helpers.sh"

# Takes the fingerprint that every machine should get, and the rules.
check_house() {
  train_one "$@"
  shift
  check_threads 1000 "$@"
  check_resuming 7 "$@"

  # Balance has the figure that training ended on.
  figure=$(awk '$1 == "1,000" { print $2 }' report)
  "$PROGRAM" balance one | grep -qx "A perfect opponent wins: $figure"
}

check_house 4e89046ad4219b63 --ante 10 --bets 20,20,20
check_house 06267f172e87972c --cards 6

# Two runs start one save under different rules. Whichever saves first keeps it.
code6=0 code7=0
"$PROGRAM" train shared --cards 7 > /dev/null 2> error7 &
other=$!
"$PROGRAM" train shared --cards 6 > /dev/null 2> error6 || code6=$?
wait "$other" || code7=$?
case "$code6 $code7" in
  "0 1") kept=6 error=error7 ;;
  "1 0") kept=7 error=error6 ;;
  *) echo "just one should stop, but they exited with $code6 and $code7"; exit 1 ;;
esac

"$PROGRAM" train alone --cards "$kept" > /dev/null
cmp alone shared
rules=$("$PROGRAM" balance shared | sed -n 's/^Rules: //p')
grep -qx "cardsharp: that save has other rules: $rules" "$error"
