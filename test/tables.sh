#!/bin/sh
# Runs the built program, $PROGRAM, on long tables whose clash needs every row. Each takes a few
# seconds, and would take minutes if every step of narrowing the clash went through the rows again.
set -eu
. "$(dirname "$0")/helpers.sh"

counties=58
row_count=$((counties * 8))
choices=2000

# Prints a row for each county and household size, which compares the income with its limit by $1.
# The factor of 7919 keeps the limits from rising with the county's number.
rows() {
  for county in $(seq $counties); do
    for size in $(seq 8); do
      limit=$((30000 + county * 7919 % 200 * 100 + size * 5000))
      echo "(county = \"c$county\" and size = $size and income $1 $limit)"
    done
  done
}

# Makes a group of the lines on standard input, joined by $1.
group() { echo '('; join_by "$1"; echo ')'; }

# Expects the rule in $3 to be found impossible in time, by conditions on $2 lines. $1 names the case.
expect_clash() {
  case_name=$1
  cat > rules <<END
fact county "County": one of $(seq -f '"c%g"' -s , $counties)
fact size "Size": whole number from 1 to 8
fact income "Income": number from 0
fact school "School": one of $(seq -f '"s%g"' -s , $choices)
award "Table" { $3 }
END
  run_within 45
  grep -q 'nobody can qualify' err || fail "it wasn't found impossible"
  count=$(grep -o '(line [0-9]*' err | sort -u | wc -l)
  [ "$count" = "$2" ] || fail "expected the clash to cite $2 lines, but got $count"
}

for order in forward backward scattered; do
  under=$(rows '<=' | arrange $order | group or)
  over=$(rows '>' | arrange $order | group or)
  schools=$(seq -f 'school != "s%g"' $choices | arrange $order | group and)

  expect_clash "two tables, $order" $((2 * row_count)) "$under and $over"
  expect_clash "a table and its negation, $order" $((2 * row_count)) "$under and not $under"
  expect_clash "a negated table, $order" $((row_count + 1)) "income > 200,000 and not $over"
  expect_clash "every choice ruled out, $order" $choices "$schools"
done
