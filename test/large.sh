#!/bin/sh
# Runs the built program, $PROGRAM, on files far larger than an office would write.
set -eu

# Prints a line for each number from 1 to $1, with that number in place of each @ in $2.
repeat() { seq "$1" | sed "s/.*/$(printf %s "$2" | tr @ '&')/"; }

# Runs the program on an award whose rule is on standard input, and which may use f1 to f10000.
run() {
  { repeat 10000 'fact f@ "Fact @": whole number'; echo 'award "Large" {'; cat; echo '}'; } > rules
  "$PROGRAM" rules > out 2> err
}

expect_count() {
  count=$(grep -cF -- "$3" "$2" || true)
  [ "$count" = "$1" ] || { echo "expected $1 lines with '$3' in $2, but got $count"; exit 1; }
}

# Two conditions clash among 10,000.
{ repeat 10000 'f@ > 3 and'; echo 'f2500 < 2'; } | run
expect_count 10001 out '[ ] Fact'
expect_count 1 err 'nobody can qualify'
expect_count 2 err '- Fact'
expect_count 2 err '- Fact 2500 '

# There are 2^500 ways to choose, and none of them mends the clash at the end.
{ repeat 500 '(f@ = 1 or f@ = 2) and'; echo '(f999 = 1 or f999 = 2) and (f999 = 3 or f999 = 4)'; } | run
expect_count 1 err 'nobody can qualify'
expect_count 4 err '- Fact'

# One way remains after 1,000 impossible alternatives.
{ repeat 1000 '(f@ = 1 and f@ = 2) or'; echo 'f1 = 1'; } | run
expect_count 1000 err 'another remains'
expect_count 0 err 'nobody can qualify'

# The nesting is as deep as it may be.
{ repeat 100 'f@ > 1 and (f@ > 2 or ('; echo 'f1 < 0'; repeat 100 '))'; } | run
expect_count 201 out '[ ] Fact'
expect_count 1 err 'another remains'
