#!/bin/sh
# Runs the built program, $PROGRAM, on counted groups with far too many combinations to try.
set -eu
. "$(dirname "$0")/helpers.sh"

# Prints $2 for each of the numbers in $1, with that number in place of each @, joined by $3.
each() { for n in $1; do echo "$2" | sed "s/@/$n/g"; done | sed "1!s/^/${3-}/"; }

facts() {
  echo 'fact age "Age": whole number'
  seq "$1" | sed 's/.*/fact f& : yes "Yes f&", no "No f&" fact g& : yes "Yes g&", no "No g&"/'
}

# Runs the rule in $3 for at most $1 seconds, with $2 pairs of facts.
run() {
  { facts "$2"; echo "award \"A\" { $3 }"; } > rules
  run_within "$1"
}

forty=$(each "$(seq 40)" 'f@' ,)
half="at least 20 of ($forty)"

run 1 40 "$half"
expect_count 40 out '\[ ] Yes'
expect_count 0 err 'warning'

run 1 40 "$half and at most 20 of ($forty)"
expect_count 0 err 'warning'

# The facts that are ruled out come first, last, backward or scattered.
for numbers in "$(seq 21)" "$(seq 20 40)" "$(seq 30 -1 10)" "$(seq 2 2 40; echo 7)"; do
  none=$(each "$numbers" 'not f@' 'and ')
  for rule in "$none and $half" "$half and $none" "$half and at most 0 of ($(each "$numbers" 'f@' ,))"; do
    run 1 40 "$rule"
    expect_count 1 err 'warning'
    expect_count 1 err 'nobody can qualify'
    expect_count 1 err 'At least one of these is true:'
    expect_count 21 err '- Yes'
    expect_count 21 err '- No'
  done

  # With one fewer ruled out, the other 20 are just enough.
  run 1 40 "$half and $(echo "$none" | sed '$d')"
  expect_count 20 err 'warning'
  expect_count 20 err 'another remains'

  # The parts are groups.
  run 5 40 "at least 20 of ($(each "$(seq 40)" '(f@ and g@)' ,)) and $none"
  expect_count 1 err 'nobody can qualify'
  expect_count 42 err '(line'
done

# Nobody is in two of 40 separate bands. The search has to notice that before it picks a third.
run 5 1 "at most 1 of ($(each "$(seq 40)" '(age >= @0 and age <= @5)' ,))"
expect_count 1 err 'warning'
expect_count 1 err 'rules nobody out'

# The nesting is as deep as it may be.
run 30 200 "$(each "$(seq 200)" 'at least 2 of (f@, g@,') age > 1 $(each "$(seq 200)" ')')"
expect_count 200 out ' 2 of these are true:'
expect_count 0 err 'warning'

# Half of 1,000 parts are needed, and more than half are ruled out.
run 45 1000 "at least 500 of ($(seq -f f%g -s , 1000)) and at most 0 of ($(seq -f f%g -s , 501))"
expect_count 1 err 'nobody can qualify'
expect_count 1002 err '(line'
