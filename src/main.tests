// These tests run the real main on a simulated machine.
import server/scenarios { CommandResult, run_command, start_command }

const nursing: [u8] = embed "../examples/nursing.rules"

const clashing: [u8] = embed "../examples/clashing.rules"

const nursing_checklist = """
  Prairie Health Scholarship
  ==========================
  You are eligible if all of these are true:
    [ ] Your age is at least 17
    [ ] Your field of study is "Nursing" or "Biology"
    [ ] At least one of these is true:
        [ ] Your grade average is at least 3.5
        [ ] All of these are true:
            [ ] You are a veteran
            [ ] Your grade average is at least 3.0
    [ ] At least one of these is true:
        [ ] Your family's yearly income in dollars is at most 60,000
        [ ] Your age is at least 24

  """

// Runs a test's commands on a machine whose file `in` has these contents.
fn with_file(contents: [u8], scene: fn()) {
  scenarios.run(main, autostart: false, () => {
    scenarios.write_file("in", contents)
    scene()
  })
}

// Runs the command on a file named `in` that has these contents.
fn run_file(contents: [u8]) -> CommandResult {
  var result = CommandResult {}
  with_file(contents, () => { result = run_command("in") })
  result
}

const student_facts = """
  fact age "Your age": whole number from 0 to 120
  fact gpa "Your GPA": number from 0 to 4.0
  fact income "Your income": whole number from 0
  fact sai "Your aid index": whole number from -1,500
  fact field "Your field": one of "Art", "Law", other
  fact veteran: yes "You are a veteran", no "You are not a veteran"
  fact firstgen: yes "You are first-generation", no "You are not first-generation"
  fact pell: yes "You have a Pell Grant", no "You have no Pell Grant"
  fact rural: yes "You live in a rural area", no "You don't live in a rural area"

  """

// Runs the command on a file that has `student_facts`, and then these awards from line 10 on.
fn run_awards(awards: Str) -> CommandResult { run_file(student_facts + awards) }

test "the example is printed, from a file or from standard input" with scenarios {
  with_file(nursing, () => {
    expect run_command("in") == CommandResult { stdout: nursing_checklist }
    expect run_command("", input: nursing.utf8_lossy())
      == CommandResult { stdout: nursing_checklist }
  })
}

test "a file saved on Windows gives the same checklist" with scenarios {
  expect run_file(concat(["\u{feff}", nursing.replace("\n", "\r\n")]))
    == CommandResult { stdout: nursing_checklist }
}

test "warnings go to standard error, and the checklists keep every condition" with scenarios {
  stdout = """
    Returning Student Grant
    =======================
    You are eligible if all of these are true:
      [ ] Your age is at least 25
      [ ] At least one of these is true:
          [ ] Your age is less than 21
          [ ] Your grade average is at least 3.0

    Honors Prize
    ============
    You are eligible if all of these are true:
      [ ] Your grade average is at least 3.8 but at most 3.5
      [ ] Your age is at most 30

    """
  stderr = """

    in:6:8: warning: one way to qualify for "Returning Student Grant" is impossible, but another remains
      The impossible alternative is the condition at line 6, column 8.
      No applicant can meet all of these:
        - Your age is at least 25 (line 5, column 3)
        - Your age is less than 21 (line 6, column 8)
      Line 1 says that `age` is a whole number from 0 to 120.

    in:9:1: warning: nobody can qualify for "Honors Prize"
      No applicant can meet all of these:
        - Your grade average is at least 3.8 (line 10, column 3)
        - Your grade average is at most 3.5 (line 11, column 24)
      Line 2 says that `gpa` is a number from 0 to 4.0.

    """
  expect run_file(clashing) == CommandResult { stdout, stderr }
}

test "a contradiction under a `not` rules nobody out" with scenarios {
  awards = `award "A" { gpa >= 3.0 and not (age < 18 and age > 65) }`
  stdout = """
    A
    =
    You are eligible if all of these are true:
      [ ] Your GPA is at least 3.0
      [ ] At least one of these is true:
          [ ] Your age is at least 18
          [ ] Your age is at most 65

    """
  stderr = """

    in:10:33: warning: a requirement of "A" rules nobody out
      Nobody can fail the group of 2 conditions from line 10, column 33.
      No applicant can meet all of these:
        - Your age is less than 18 (line 10, column 33)
        - Your age is more than 65 (line 10, column 46)
      Line 1 says that `age` is a whole number from 0 to 120.

    """
  expect run_awards(awards) == CommandResult { stdout, stderr }
}

test "a whole award can rule nobody out, by just some of its conditions" with scenarios {
  awards = `award "A" { veteran or age <= 20 or age >= 21 }`
  stdout = """
    A
    =
    You are eligible if at least one of these is true:
      [ ] You are a veteran
      [ ] Your age is at most 20
      [ ] Your age is at least 21

    """
  stderr = """

    in:10:13: warning: a requirement of "A" rules nobody out
      Nobody can fail the group of 3 conditions from line 10, column 13.
      No applicant can meet all of these:
        - Your age is more than 20 (line 10, column 24)
        - Your age is less than 21 (line 10, column 37)
      Line 1 says that `age` is a whole number from 0 to 120.

    """
  expect run_awards(awards) == CommandResult { stdout, stderr }
}

test "`!=` one choice or `!=` another rules nobody out" with scenarios {
  text = """
    fact field "Your field": one of "Art", "Law"
    award "A" \{ field != "Art" or field != "Law" }

    """
  stdout = """
    A
    =
    You are eligible if at least one of these is true:
      [ ] Your field is not "Art"
      [ ] Your field is not "Law"

    """
  stderr = """

    in:2:13: warning: a requirement of "A" rules nobody out
      Nobody can fail the group of 2 conditions from line 2, column 13.
      No applicant can meet all of these:
        - Your field is "Art" (line 2, column 13)
        - Your field is "Law" (line 2, column 31)
      Line 1 says that `field` is always one of its listed choices.

    """
  expect run_file(text) == CommandResult { stdout, stderr }
}

test "one condition can keep a nested group from ruling anyone out" with scenarios {
  awards = """
    award "A" \{
      age >= 25
      or (age >= 18 and (veteran or not gpa > 35))
    }

    """
  stdout = """
    A
    =
    You are eligible if at least one of these is true:
      [ ] Your age is at least 25
      [ ] All of these are true:
          [ ] Your age is at least 18
          [ ] At least one of these is true:
              [ ] You are a veteran
              [ ] Your GPA is at most 35

    """
  stderr = """

    in:12:22: warning: a requirement of "A" rules nobody out
      Nobody can fail the group of 2 conditions from line 12, column 22.
      No applicant can meet this:
        - Your GPA is more than 35 (line 12, column 37)
      Line 2 says that `gpa` is a number from 0 to 4.0.

    """
  expect run_awards(awards) == CommandResult { stdout, stderr }
}

test "a group is judged alone, and a limit that's in range isn't judged" with scenarios {
  awards = `award "A" { age >= 18 and (age >= 16 or veteran) and gpa <= 4.0 }`
  stdout = """
    A
    =
    You are eligible if all of these are true:
      [ ] Your age is at least 18
      [ ] At least one of these is true:
          [ ] Your age is at least 16
          [ ] You are a veteran
      [ ] Your GPA is at most 4.0

    """
  expect run_awards(awards) == CommandResult { stdout }
}

test "a limit that's outside its fact's range rules nobody out" with scenarios {
  number = each("35", "3,500")
  awards = """
    award "A" \{ pell and gpa <= {number} }

    """
  stdout = """
    A
    =
    You are eligible if all of these are true:
      [ ] You have a Pell Grant
      [ ] Your GPA is at most {number}

    """
  stderr = """

    in:10:22: warning: a requirement of "A" rules nobody out
      Nobody can fail the condition at line 10, column 22.
      No applicant can meet this:
        - Your GPA is more than {number} (line 10, column 22)
      Line 2 says that `gpa` is a number from 0 to 4.0.

    """
  expect run_awards(awards) == CommandResult { stdout, stderr }
}

test "a group with a gap between its alternatives gets no warning" with scenarios {
  awards = `award "A" { gpa <= 2.000 or gpa >= 3 or field = "Art" or field = "Law" }`
  stdout = """
    A
    =
    You are eligible if at least one of these is true:
      [ ] Your GPA is at most 2.000
      [ ] Your GPA is at least 3
      [ ] Your field is "Art"
      [ ] Your field is "Law"

    """
  expect run_awards(awards) == CommandResult { stdout }
}

test "a mistake in a later award is pointed at, and no checklist is printed" with scenarios {
  stderr = """
    in:14:20: error: expected a number, but found `}`
      award "奖" \{ age >= }
                          ^

    """
  expect run_file(concat([nursing, "award \"奖\" \{\tage >= }\n"]))
    == CommandResult { exit_code: 1, stderr }
}

test "a point is refused for a whole-number fact, in a condition or a range" with scenarios {
  income = `fact income "Your income": whole number from 0`
  (text, start) = each(
    ("{income}\naward \"A\" \{ income <= 40.000 }\n", "in:2:23: error: `40.000`"),
    ("{income} to 500.000\naward \"A\" \{ income <= 40,000 }\n", "in:1:51: error: `500.000`"),
  )
  run = run_file(text)
  expect run.exit_code == 1 and run.stdout.is_empty()
  expect run.stderr.lines()[0]
    == "{start} has a point; write a whole number with no point, and with commas for thousands"
}

test "choices that differ only by a pasted apostrophe or dash are refused" with scenarios {
  (choices, place) = each((`"St. Mary's", "St. Mary’s"`, "1:49"), (`"K-12", "K–12"`, "1:43"))
  text =
    "fact school \"Your school\": one of {choices}, other\naward \"A\" \{ school = \"K-12\" }\n"
  result = run_file(text)
  expect result.exit_code == 1 and result.stdout == ""
  expect result.stderr.starts_with("in:{place}: error:")
  expect result.stderr.contains("is already used on line 1")
}

test "a condition may use either form, and the choice is printed as declared" with scenarios {
  text = """
    fact school "Your school": one of "St. Mary's K–12", other
    award "A" \{ school = "St. Mary’s K-12" and school != "St. Mary's K–12" }

    """
  stdout = """
    A
    =
    You are eligible if all of these are true:
      [ ] Your school is "St. Mary's K–12"
      [ ] Your school is not "St. Mary's K–12"

    """
  stderr = """

    in:2:1: warning: nobody can qualify for "A"
      No applicant can meet all of these:
        - Your school is "St. Mary's K–12" (line 2, column 13)
        - Your school is not "St. Mary's K–12" (line 2, column 44)

    """
  expect run_file(text) == CommandResult { stdout, stderr }
}

test "a mistake in a very long line still has its place" with scenarios {
  expect run_file(" ".repeat(200) + "$")
    == CommandResult { exit_code: 1, stderr: "in:1:201: error: unexpected `$`\n" }
}

test "a second file is refused, and isn't silently left out" with scenarios {
  with_file(nursing, () => {
    run = run_command("in in")
    expect run.exit_code == 2 and run.stdout.is_empty()
  })
}

// Changes one byte of the example, or cuts it off there.
test "a damaged file gets a checklist or an error, and never both" (position: u16, new_byte: u8?)
    with scenarios {
  var damaged = copy nursing
  at = Int(position) % damaged.size
  if new_byte is some(byte) { damaged[at] = byte } else { damaged.truncate(at) }
  run = run_file(damaged)
  if run.stdout.is_empty() {
    expect run.exit_code == 1 and run.stderr.starts_with("in:") and run.stderr.contains(": error: ")
  } else {
    expect run.exit_code == 0 and not run.stderr.contains(": error: ")
  }
}

test "an empty file, a missing file and --help" with scenarios {
  with_file("", () => {
    stderr = "in:1:1: error: expected an `award`, but found the end of the file\n"
    expect run_command("in") == CommandResult { exit_code: 1, stderr }
    expect run_command("x")
      == CommandResult { exit_code: 2, stderr: "eligibility: \"x\": no such file or folder\n" }
    expect run_command("--help").stdout.contains("usage")
  })
}

test "a reader that goes away ends the tool with 3" with scenarios {
  with_file(nursing, () => {
    process = start_command("in")
    process.close_output()
    expect process.wait_for_exit(1m) == 3
  })
}

test "a counted group has a box for each of its parts" with scenarios {
  awards = """
    award "A" \{ age >= 17 and at least 2 of (firstgen, age >= 25, income <= 40,000, (pell or rural)) }

    """
  stdout = """
    A
    =
    You are eligible if all of these are true:
      [ ] Your age is at least 17
      [ ] At least 2 of these are true:
          [ ] You are first-generation
          [ ] Your age is at least 25
          [ ] Your income is at most 40,000
          [ ] At least one of these is true:
              [ ] You have a Pell Grant
              [ ] You live in a rural area

    """
  expect run_awards(awards) == CommandResult { stdout }
}

test "a counted group is turned around so that every tick helps" with scenarios {
  awards = """
    award "A" \{ not at least 2 of (age >= 25, not firstgen, (pell and rural), income > 60,000) }
    award "B" \{ at most 1 of (age >= 25, income > 60,000, at least 2 of (firstgen, pell, rural)) }
    award "C" \{ not at most 1 of (firstgen, pell, rural) }

    """
  stdout = """
    A
    =
    You are eligible if at least 3 of these are true:
      [ ] Your age is less than 25
      [ ] You are first-generation
      [ ] At least one of these is true:
          [ ] You have no Pell Grant
          [ ] You don't live in a rural area
      [ ] Your income is at most 60,000

    B
    =
    You are eligible if at least 2 of these are true:
      [ ] Your age is less than 25
      [ ] Your income is at most 60,000
      [ ] At least 2 of these are true:
          [ ] You are not first-generation
          [ ] You have no Pell Grant
          [ ] You don't live in a rural area

    C
    =
    You are eligible if at least 2 of these are true:
      [ ] You are first-generation
      [ ] You have a Pell Grant
      [ ] You live in a rural area

    """
  expect run_awards(awards) == CommandResult { stdout }
}

test "a counted group that needs one part or all of them is merged" with scenarios {
  awards = """
    fact at: yes "You study athletic training", no "You don't study athletic training"
    award "A" \{ at most 0 of (pell, rural) and (age >= 25 or at least 1 of (at, firstgen)) }

    """
  stdout = """
    A
    =
    You are eligible if all of these are true:
      [ ] You have no Pell Grant
      [ ] You don't live in a rural area
      [ ] At least one of these is true:
          [ ] Your age is at least 25
          [ ] You study athletic training
          [ ] You are first-generation

    """
  expect run_awards(awards) == CommandResult { stdout }
}

test "a bad count or a bare `and` is pointed at, and no checklist is printed" with scenarios {
  (awards, start) = each(
    (
      "award \"A\" \{ pell }\naward \"B\" \{ at most 3 of (firstgen, pell, rural) }\n",
      "in:11:21: error: this list has 3 parts",
    ),
    (
      "award \"A\" \{ at least 2 of (firstgen, pell and rural) }\n",
      "in:10:43: error: `and` can't go",
    ),
  )
  run = run_awards(awards)
  expect run.exit_code == 1 and run.stdout.is_empty() and run.stderr.starts_with(start)
}

test "a clash has just the parts of a counted group that it needs" with scenarios {
  awards = `award "A" { not pell and not rural and at least 2 of (firstgen, pell, rural) }`
  stdout = """
    A
    =
    You are eligible if all of these are true:
      [ ] You have no Pell Grant
      [ ] You don't live in a rural area
      [ ] At least 2 of these are true:
          [ ] You are first-generation
          [ ] You have a Pell Grant
          [ ] You live in a rural area

    """
  stderr = """

    in:10:1: warning: nobody can qualify for "A"
      No applicant can meet all of these:
        - You have no Pell Grant (line 10, column 17)
        - You don't live in a rural area (line 10, column 30)
        - At least one of these is true:
          - You have a Pell Grant (line 10, column 65)
          - You live in a rural area (line 10, column 71)

    """
  expect run_awards(awards) == CommandResult { stdout, stderr }
}

test "a part that can't be met along with enough others gets a warning" with scenarios {
  awards = `award "A" { at least 2 of (age < 18, age > 21, age > 25) }`
  stdout = """
    A
    =
    You are eligible if at least 2 of these are true:
      [ ] Your age is less than 18
      [ ] Your age is more than 21
      [ ] Your age is more than 25

    """
  stderr = """

    in:10:28: warning: one way to qualify for "A" is impossible, but another remains
      The impossible alternative is the condition at line 10, column 28.
      No applicant can meet all of these:
        - At least one of these is true:
          - Your age is more than 21 (line 10, column 38)
          - Your age is more than 25 (line 10, column 48)
        - Your age is less than 18 (line 10, column 28)
      Line 1 says that `age` is a whole number from 0 to 120.

    """
  expect run_awards(awards) == CommandResult { stdout, stderr }
}

test "a counted group that nobody can fail rules nobody out" with scenarios {
  awards = `award "A" { pell and at most 1 of (age < 18, age = 21, age > 65) }`
  stdout = """
    A
    =
    You are eligible if all of these are true:
      [ ] You have a Pell Grant
      [ ] At least 2 of these are true:
          [ ] Your age is at least 18
          [ ] Your age is not 21
          [ ] Your age is at most 65

    """
  stderr = """

    in:10:36: warning: a requirement of "A" rules nobody out
      Nobody can fail the group of 3 conditions from line 10, column 36.
      No applicant can meet this:
        - At least 2 of these are true:
          - Your age is less than 18 (line 10, column 36)
          - Your age is exactly 21 (line 10, column 46)
          - Your age is more than 65 (line 10, column 56)
      Line 1 says that `age` is a whole number from 0 to 120.

    """
  expect run_awards(awards) == CommandResult { stdout, stderr }
}

test "a range takes one box, where the earlier of its limits was" with scenarios {
  awards = `award "A" { age <= 24 and pell and age >= 18 and gpa >= 3.0 and sai <= 5,000 }`
  stdout = """
    A
    =
    You are eligible if all of these are true:
      [ ] Your age is between 18 and 24, inclusive
      [ ] You have a Pell Grant
      [ ] Your GPA is at least 3.0
      [ ] Your aid index is at most 5,000

    """
  expect run_awards(awards) == CommandResult { stdout }
}

test "a range that leaves out an end keeps each end's words" with scenarios {
  awards = """
    award "A" \{ gpa >= 3.0 and gpa < 3.50 }
    award "B" \{ sai <= 7,395 and sai > -1,500 and age > 17 and age < 25 }

    """
  stdout = """
    A
    =
    You are eligible if this is true:
      [ ] Your GPA is at least 3.0 but less than 3.50

    B
    =
    You are eligible if all of these are true:
      [ ] Your aid index is more than -1,500 but at most 7,395
      [ ] Your age is more than 17 but less than 25

    """
  expect run_awards(awards) == CommandResult { stdout }
}

test "limits are joined after they're turned around and their groups are merged" with scenarios {
  awards = """
    award "A" \{ pell and not (age < 18 or age > 24) }
    award "B" \{ gpa >= 2.5 and (pell and not gpa >= 3.0) }

    """
  stdout = """
    A
    =
    You are eligible if all of these are true:
      [ ] You have a Pell Grant
      [ ] Your age is between 18 and 24, inclusive

    B
    =
    You are eligible if all of these are true:
      [ ] Your GPA is at least 2.5 but less than 3.0
      [ ] You have a Pell Grant

    """
  expect run_awards(awards) == CommandResult { stdout }
}

test "a range replaces its group, but doesn't reach into another" with scenarios {
  awards = """
    award "A" \{ pell or (sai >= 0 and sai <= 7,395) }
    award "B" \{ age >= 18 and (pell or age <= 24) }

    """
  stdout = """
    A
    =
    You are eligible if at least one of these is true:
      [ ] You have a Pell Grant
      [ ] Your aid index is between 0 and 7,395, inclusive

    B
    =
    You are eligible if all of these are true:
      [ ] Your age is at least 18
      [ ] At least one of these is true:
          [ ] You have a Pell Grant
          [ ] Your age is at most 24

    """
  expect run_awards(awards) == CommandResult { stdout }
}

test "a second lower limit stops a join, and `!=` doesn't" with scenarios {
  awards = """
    award "A" \{ gpa >= 2.0 and age != 21 and age >= 18 and gpa >= 3.0 and gpa <= 3.5 and age <= 24 }

    """
  stdout = """
    A
    =
    You are eligible if all of these are true:
      [ ] Your GPA is at least 2.0
      [ ] Your age is not 21
      [ ] Your age is between 18 and 24, inclusive
      [ ] Your GPA is at least 3.0
      [ ] Your GPA is at most 3.5

    """
  expect run_awards(awards) == CommandResult { stdout }
}

test "a warning lists a range's limit by itself" with scenarios {
  awards = `award "A" { age >= 18 and age <= 24 and (pell or age > 30) }`
  stdout = """
    A
    =
    You are eligible if all of these are true:
      [ ] Your age is between 18 and 24, inclusive
      [ ] At least one of these is true:
          [ ] You have a Pell Grant
          [ ] Your age is more than 30

    """
  stderr = """

    in:10:50: warning: one way to qualify for "A" is impossible, but another remains
      The impossible alternative is the condition at line 10, column 50.
      No applicant can meet all of these:
        - Your age is at most 24 (line 10, column 27)
        - Your age is more than 30 (line 10, column 50)
      Line 1 says that `age` is a whole number from 0 to 120.

    """
  expect run_awards(awards) == CommandResult { stdout, stderr }
}

test "alternatives aren't joined, and a backward range never says `between`" with scenarios {
  awards = """
    award "A" \{ age < 18 or age >= 65 }
    award "B" \{ gpa >= 3.8 and gpa <= 3.5 }

    """
  stdout = """
    A
    =
    You are eligible if at least one of these is true:
      [ ] Your age is less than 18
      [ ] Your age is at least 65

    B
    =
    You are eligible if this is true:
      [ ] Your GPA is at least 3.8 but at most 3.5

    """
  result = run_awards(awards)
  expect result.exit_code == 0 and result.stdout == stdout
  expect result.stderr.contains("in:11:1: warning: nobody can qualify for \"B\"")
}
