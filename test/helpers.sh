# The scripts here source this. It has no #! line, so it isn't run as a test itself.

# Prints the message in $1, after $case_name if that's set. Then shows the start of the awards in the
# file `rules`, and ends the script.
fail() {
  echo "${case_name:+$case_name: }$1"
  grep -v '^fact' rules | tr '\n' ' ' | cut -c 1-2000
  exit 1
}

# Runs the program on the file `rules` for at most $1 seconds, and saves what it prints in out and err.
run_within() {
  timeout "$1" "$PROGRAM" rules > out 2> err || fail "exit code $? (124 is too slow)"
}

# Expects $1 lines of the file $2 to match the basic regular expression in $3.
expect_count() {
  count=$(grep -c -- "$3" "$2" || true)
  [ "$count" = "$1" ] || fail "expected $1 lines with '$3' in $2, but got $count"
}

# Puts the lines on standard input in the order that $1 names: forward, backward or scattered.
#
# To scatter them alike in every run, it sorts them by their number times 7919, modulo 10007. That
# modulus is a prime above any count of lines here, so no two lines tie. The factor only has to be
# large enough to send neighbors far apart.
arrange() {
  awk '{ print NR, NR * 7919 % 10007, $0 }' | case $1 in
    forward) cat ;;
    backward) sort -rn ;;
    scattered) sort -n -k 2 ;;
  esac | cut -d ' ' -f 3-
}

# Starts each line on standard input but the first with $1.
join_by() { sed "1!s/^/$1 /"; }
