#!/bin/sh
# Runs the built program, $PROGRAM, on files far larger than an office would write.
set -eu
. "$(dirname "$0")/helpers.sh"

# Prints a line for each number from 1 to $1, with that number in place of each @ in $2.
repeat() { seq "$1" | sed "s/.*/$(printf %s "$2" | tr @ '&')/"; }

# Runs the program on an award whose rule is on standard input, and which may use f1 to f10000 and
# any fact that $1 declares.
run() {
  { repeat 10000 'fact f@ "Fact @": whole number'; echo "${1-}"; } > rules
  { echo 'award "Large" {'; cat; echo '}'; } >> rules
  "$PROGRAM" rules > out 2> err
}

# Two conditions clash among 10,000.
{ repeat 10000 'f@ > 3 and'; echo 'f2500 < 2'; } | run
expect_count 10000 out '\[ ] Fact'
expect_count 1 out '\[ ] Fact 2500 is more than 3 but less than 2'
expect_count 1 err 'nobody can qualify'
expect_count 2 err '- Fact'
expect_count 2 err '- Fact 2500 '

# There are 2^500 ways to choose, and none of them mends the clash at the end.
{ repeat 500 '(f@ = 1 or f@ = 2) and'; echo '(f999 = 1 or f999 = 2) and (f999 = 3 or f999 = 4)'; } | run
expect_count 1 err 'nobody can qualify'
expect_count 4 err '- Fact'

# One way remains after 1,000 impossible alternatives.
{ repeat 1000 '(f@ = 1 and f@ = 2) or'; echo 'f1 = 1'; } | run
expect_count 1000 err 'another remains'
expect_count 0 err 'nobody can qualify'

# The nesting is as deep as it may be.
{ repeat 100 'f@ > 1 and (f@ > 2 or ('; echo 'f1 < 0'; repeat 100 '))'; } | run
expect_count 201 out '\[ ] Fact'
expect_count 1 err 'another remains'

choices() { echo "fact c \"Choice\": one of $(repeat "$1" '"c@",') $2"; }

# Each of 2,001 choices is ruled out by its own condition, so the clash needs them all. A search
# that went back to the first choice at each step would take over an hour.
{ repeat 2000 'c != "c@" and'; echo 'f1 > 0 and c != "last"'; } | run "$(choices 2000 '"last"')"
expect_count 1 err 'nobody can qualify'
expect_count 2001 err '- Choice is not'
expect_count 0 err '- Fact'

# With `other`, there's no clash.
{ repeat 2000 'c != "c@" and'; echo 'f1 > 0'; } | run "$(choices 2000 other)"
expect_count 0 err 'warning'

# 500 choices are ruled out from last to first.
{ echo 'c != "last"'; repeat 499 'and c != "c@"' | sed '1!G;h;$!d'; } | run "$(choices 499 '"last"')"
expect_count 1 err 'nobody can qualify'
expect_count 500 err '- Choice is not'

# An alternative is closed because each of 500 whole numbers is ruled out.
{ repeat 500 'f1 != @ and'; echo '(f2 = 1 or (f1 >= 1 and f1 <= 500))'; } | run
expect_count 1 err 'another remains'
expect_count 502 err '- Fact 1 '

# Only someone who misses each of 10,000 alternatives fails this group.
{ repeat 9999 'f@ < 3 or'; echo 'f10000 < 3'; } | run
expect_count 0 err 'warning'

# Two alternatives among 10,000 let everyone in.
{ repeat 10000 'f@ < 3 or'; echo 'f2500 > 1'; } | run
expect_count 1 err 'Nobody can fail the group of 10001 conditions'
expect_count 2 err '- Fact'
expect_count 2 err '- Fact 2500 '

# Each of 2,001 choices is an alternative, so it takes them all to let everyone in.
{ repeat 2000 'c = "c@" or'; echo 'f1 > 0 or c = "last"'; } | run "$(choices 2000 '"last"')"
expect_count 1 err 'rules nobody out'
expect_count 2001 err '- Choice is not'
expect_count 0 err '- Fact'

# Each of 500 groups rules nobody out.
{ repeat 500 '(f@ < 3 or f@ > 1) and'; echo 'f999 = 1'; } | run
expect_count 500 err 'rules nobody out'

# Only the innermost group rules nobody out, and it's as deep as it may be.
{ repeat 100 'f@ < 1 or (f@ > 2 and ('; echo 'f999 < 3 or f999 > 1'; repeat 100 '))'; } | run
expect_count 1 err 'warning'
expect_count 1 err 'Nobody can fail the group of 2 conditions'

# Two overlapping lists of 1,000 get no warnings if they're written with `in`, as README.md advises.
echo "c in ($(seq -f '"c%g"' -s , 1000)) and c in ($(seq -f '"c%g"' -s , 901 1900))" |
  run "$(choices 2000 other)"
expect_count 2 out '\[ ] Choice'
expect_count 0 err 'warning'

# Each of 10,000 facts has a range, whose limits are 10,000 lines apart.
{ repeat 10000 'f@ <= 9 and'; repeat 10000 'f@ >= 3 and'; echo 'f1 != 5'; } | run
expect_count 10001 out '\[ ] Fact'
expect_count 10000 out ' is between 3 and 9, inclusive'
expect_count 0 err 'warning'
