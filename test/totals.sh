#!/bin/sh
# Runs the built program, $PROGRAM, on counted groups that can only be judged in time by adding up
# their parts. Each has five seconds, with its parts in each of three orders.
set -eu
. "$(dirname "$0")/helpers.sh"

# Joins the lines on standard input by $1, in the order that $order names.
joined() { arrange "$order" | join_by "$1"; }

# Prints the part in $2 once for each of its $1 points.
worth() { for _ in $(seq "$1"); do echo "$2"; done; }

grades() {
  for n in $(seq "$1"); do
    worth 4 "g$n = \"A\""; worth 3 "g$n = \"B\""; worth 2 "g$n = \"C\""; worth 1 "g$n = \"D\""
  done | joined ,
}

bands() {
  for n in $(seq "$1"); do
    worth 10 "s$n >= 90"; worth 6 "(s$n >= 80 and s$n < 90)"; worth 3 "(s$n >= 70 and s$n < 80)"
  done | joined ,
}

# Lists $1 courses, each as $course with its number in place of each &.
courses() { seq "$1" | sed "s/.*/$course/" | joined ,; }

# Joins $1 and $3 by $2.
pair() { printf '%s\n' "$(echo $1)" "$(echo $3)" | joined "$2"; }

tiers() {
  upper=$(pair "at least 15 of ($(courses "$1"))" and 'income <= 60,000')
  lower=$(pair "at most 14 of ($(courses "$1"))" and 'income <= 30,000')
  pair "($upper)" or "($lower)"
}

# Joins `at least $2` and `at most $4` of $1 courses by $3.
counts() { pair "at least $2 of ($(courses "$1"))" "$3" "at most $4 of ($(courses "$1"))"; }

# Expects the rule in $3 to get $2 warnings, and a later award to get its own. $1 names the case.
run() {
  case_name="$1, $order"
  {
    seq 12 | sed 's/.*/fact g& "Grade &": one of "A", "B", "C", "D", "F"/'
    seq 5 | sed 's/.*/fact s& "Score &": whole number from 0 to 100/'
    seq 40 | sed 's/.*/fact c&: yes "Passed &", no "Failed &"/'
    seq 40 | sed 's/.*/fact w&: yes "Waived &", no "Not waived &"/'
    echo 'fact income "Income": number from 0'
    echo "award \"A\" { $3 }"
    echo 'award "Later" { g1 = "A" and g1 = "B" }'
  } > rules
  run_within 5
  expect_count "$2" err 'warning: .* "A"'
  expect_count 1 err 'warning: nobody can qualify for "Later"'
}

# Expects each line of the rule that has $1 to be called an impossible alternative.
expect_impossible() {
  for line in $(grep -n -- "$1" rules | grep -v ':fact' | cut -d : -f 1); do
    expect_count 1 err "^rules:$line:.* is impossible, but another remains"
  done
}

for order in forward backward scattered; do
  run '37 points from 10 courses' 0 "at least 37 of ($(grades 10))"
  run '45 points from 12 courses' 0 "at least 45 of ($(grades 12))"

  run '30 points from 8 courses' 8 "at least 30 of ($(grades 8))"
  expect_impossible '"D"'

  run '45 points from 5 scores' 15 "at least 45 of ($(bands 5))"
  expect_impossible '>= 70'

  for course in 'c&' '(c& or w&)' '(c& and w&)'; do
    run "two tiers of 30 $course" 0 "$(tiers 30)"
    run "two tiers of 40 $course" 0 "$(tiers 40)"

    for slip in '40 8 and 5' '30 15 and 14' '40 20 and 19' '40 5 and 0' '40 40 and 24'; do
      run "counts $slip of $course" 1 "$(counts $slip)"
      expect_count 1 err 'nobody can qualify for "A"'
    done

    for slip in '30 15 or 14' '40 20 or 19' '40 1 or 8'; do
      run "counts $slip of $course" 1 "$(counts $slip)"
      expect_count 1 err 'a requirement of "A" rules nobody out'
    done
  done
done
