#!/bin/sh
# Tests the output and exit codes of the built program, $PROGRAM. It runs in an empty folder.
set -eu

# Runs a command, saves what it prints in the files out and err, and checks its exit code.
expect_exit() {
  expected_code=$1
  shift
  code=0
  "$@" > out 2> err || code=$?
  if [ "$code" != "$expected_code" ]; then
    echo "$*: expected exit code $expected_code, but got $code: $(cat err)"
    exit 1
  fi
}

expect_text() {
  grep -qF -- "$2" "$1" || { echo "expected '$2' in $1, but got: $(cat "$1")"; exit 1; }
}

cat > good.rules <<'END'
fact age "Your age": whole number
award "Adult Learner Grant" { not (age < 25 or age > 60) }
END
cat > expected <<'END'
Adult Learner Grant
===================
You are eligible if this is true:
  [ ] Your age is between 25 and 60, inclusive
END
expect_exit 0 "$PROGRAM" good.rules
diff expected out
diff /dev/null err

{ cat good.rules; echo 'award "Second" { agee > 1 }'; } > malformed.rules
expect_exit 1 "$PROGRAM" malformed.rules
diff /dev/null out
expect_text err 'malformed.rules:3:18: error: no fact named `agee`'

expect_exit 2 "$PROGRAM" missing
expect_text err 'no such file or folder'

expect_exit 0 "$PROGRAM" --help
expect_text out usage

# Warnings that can't be written, as on a full disk, mustn't pass for a file that has none.
{ cat good.rules; echo 'award "Nobody" { age > 30 and age < 20 }'; } > clashing.rules
expect_exit 3 sh -c '"$PROGRAM" clashing.rules 2> /dev/full'
expect_text out 'Your age is more than 30 but less than 20'
expect_exit 3 sh -c '"$PROGRAM" clashing.rules 2>&-'
expect_exit 0 sh -c '"$PROGRAM" good.rules 2> /dev/full'
