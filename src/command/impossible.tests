// The command's warnings that nobody can qualify for an award, or by one of its alternatives.
import server/scenarios { CommandResult }
import /src/main { run_awards, run_file }

test "there's room between two decimals, but not between two whole numbers" with scenarios {
  awards = """
    award "A" \{ gpa > 3 and gpa < 3.000001 }
    award "B" \{ age > 17 and age < 18 }

    """
  stdout = """
    A
    =
    You are eligible if this is true:
      [ ] Your GPA is more than 3 but less than 3.000001

    B
    =
    You are eligible if this is true:
      [ ] Your age is more than 17 but less than 18

    """
  stderr = """

    in:11:1: warning: nobody can qualify for "B"
      No applicant can meet all of these:
        - Your age is more than 17 (line 11, column 13)
        - Your age is less than 18 (line 11, column 26)
      Line 1 says that `age` is a whole number from 0 to 120.

    """
  expect run_awards(awards) == CommandResult { stdout, stderr }
}

test "an impossible alternative is named whole, and its clash has just what it needs"
    with scenarios {
  awards = `award "A" { pell or (age >= 25 and gpa >= 3.0 and age < 21) }`
  stdout = """
    A
    =
    You are eligible if at least one of these is true:
      [ ] You have a Pell Grant
      [ ] All of these are true:
          [ ] Your age is at least 25 but less than 21
          [ ] Your GPA is at least 3.0

    """
  stderr = """

    in:10:22: warning: one way to qualify for "A" is impossible, but another remains
      The impossible alternative is the 3 conditions from line 10, column 22.
      No applicant can meet all of these:
        - Your age is at least 25 (line 10, column 22)
        - Your age is less than 21 (line 10, column 51)
      Line 1 says that `age` is a whole number from 0 to 120.

    """
  expect run_awards(awards) == CommandResult { stdout, stderr }
}

test "a condition may use either form, and the choice is printed as declared" with scenarios {
  text = """
    fact school "Your school": one of "St. Mary's K–12", other
    award "A" \{ school = "St. Mary’s K-12" and school != "St. Mary's K–12" }

    """
  stdout = """
    A
    =
    You are eligible if all of these are true:
      [ ] Your school is "St. Mary's K–12"
      [ ] Your school is not "St. Mary's K–12"

    """
  stderr = """

    in:2:1: warning: nobody can qualify for "A"
      No applicant can meet all of these:
        - Your school is "St. Mary's K–12" (line 2, column 13)
        - Your school is not "St. Mary's K–12" (line 2, column 44)

    """
  expect run_file(text) == CommandResult { stdout, stderr }
}

test "a warning lists a range's limit by itself" with scenarios {
  awards = `award "A" { age >= 18 and age <= 24 and (pell or age > 30) }`
  stdout = """
    A
    =
    You are eligible if all of these are true:
      [ ] Your age is between 18 and 24, inclusive
      [ ] At least one of these is true:
          [ ] You have a Pell Grant
          [ ] Your age is more than 30

    """
  stderr = """

    in:10:50: warning: one way to qualify for "A" is impossible, but another remains
      The impossible alternative is the condition at line 10, column 50.
      No applicant can meet all of these:
        - Your age is at most 24 (line 10, column 27)
        - Your age is more than 30 (line 10, column 50)
      Line 1 says that `age` is a whole number from 0 to 120.

    """
  expect run_awards(awards) == CommandResult { stdout, stderr }
}

test "a clash has just the parts of a counted group that it needs" with scenarios {
  awards = `award "A" { not pell and not rural and at least 2 of (firstgen, pell, rural) }`
  stdout = """
    A
    =
    You are eligible if all of these are true:
      [ ] You have no Pell Grant
      [ ] You don't live in a rural area
      [ ] At least 2 of these are true:
          [ ] You are first-generation
          [ ] You have a Pell Grant
          [ ] You live in a rural area

    """
  stderr = """

    in:10:1: warning: nobody can qualify for "A"
      No applicant can meet all of these:
        - You have no Pell Grant (line 10, column 17)
        - You don't live in a rural area (line 10, column 30)
        - At least one of these is true:
          - You have a Pell Grant (line 10, column 65)
          - You live in a rural area (line 10, column 71)

    """
  expect run_awards(awards) == CommandResult { stdout, stderr }
}

test "a part that can't be met along with enough others gets a warning" with scenarios {
  awards = `award "A" { at least 2 of (age < 18, age > 21, age > 25) }`
  stdout = """
    A
    =
    You are eligible if at least 2 of these are true:
      [ ] Your age is less than 18
      [ ] Your age is more than 21
      [ ] Your age is more than 25

    """
  stderr = """

    in:10:28: warning: one way to qualify for "A" is impossible, but another remains
      The impossible alternative is the condition at line 10, column 28.
      No applicant can meet all of these:
        - At least one of these is true:
          - Your age is more than 21 (line 10, column 38)
          - Your age is more than 25 (line 10, column 48)
        - Your age is less than 18 (line 10, column 28)
      Line 1 says that `age` is a whole number from 0 to 120.

    """
  expect run_awards(awards) == CommandResult { stdout, stderr }
}

test "two counts clash over a list of 20 groups, with one list written backward" with scenarios {
  var facts = "", parts = List<Text>(), boxes = List<Text>(), opposite_boxes = List<Text>()
  for n in 1..=20 {
    (passed, not_passed) = ("You passed course {n}", "You did not pass course {n}")
    (waived, not_waived) = ("Course {n} was waived", "Course {n} was not waived")
    facts.add("fact c{n}: yes \"{passed}\", no \"{not_passed}\"\n")
    facts.add("fact w{n}: yes \"{waived}\", no \"{not_waived}\"\n")
    parts.push("(c{n} or w{n})")
    boxes.push(inner_group("At least one of these is true:", passed, waived))
    opposite_boxes.push(inner_group("All of these are true:", not_passed, not_waived))
  }

  text = """
    {facts}award "A" \{
      at least 11 of ({parts.join(", ")})
      and at most 10 of ({parts.reversed().join(", ")})
    }

    """
  stdout = """
    A
    =
    You are eligible if all of these are true:
      [ ] At least 11 of these are true:
    {boxes.join("\n")}
      [ ] At least 10 of these are true:
    {opposite_boxes.reversed().join("\n")}

    """
  run = run_file(text)
  expect run.exit_code == 0 and run.stdout == stdout
  expect run.stderr.starts_with("\nin:41:1: warning: nobody can qualify for \"A\"\n")
}

fn inner_group(heading: Str, first: Str, second: Str) -> Text {
  "      [ ] {heading}\n          [ ] {first}\n          [ ] {second}"
}
