# What the scripts of training share. They read this in, so it isn't a script of its own.

# Trains the save `one` for a thousand iterations on one thread, and leaves its report in `report`.
# Takes the fingerprint that every machine should get, and then any house rules.
train_one() {
  fingerprint=$1
  shift
  rm -f one

  started=$(date +%s)
  "$PROGRAM" train one --threads 1 "$@" > report
  if [ $(($(date +%s) - started)) -gt 30 ]; then
    echo "a thousand iterations should take seconds"
    exit 1
  fi

  grep -q "fingerprint is $fingerprint\." report
}

# Checks that a new save on this many threads is the same as `one`. Any house rules come after.
check_threads() {
  threads=$1
  shift
  rm -f "threads-$threads"
  "$PROGRAM" train "threads-$threads" --threads "$threads" "$@" > /dev/null
  cmp one "threads-$threads"
}

# Checks that a save that's stopped, and resumed on this many threads, is the same as `one`. Any
# house rules come after, and only the first run is given them.
check_resuming() {
  threads=$1
  shift
  rm -f resumed
  "$PROGRAM" train resumed --iterations 333 --threads 3 "$@" > /dev/null
  "$PROGRAM" train resumed --iterations 1000 --threads "$threads" > /dev/null
  cmp one resumed
}
