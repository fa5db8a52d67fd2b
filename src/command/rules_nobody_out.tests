// The command's warnings that a requirement rules nobody out.
import server/scenarios { CommandResult }
import /src/main { run_awards, run_file }

test "a contradiction under a `not` rules nobody out" with scenarios {
  awards = `award "A" { gpa >= 3.0 and not (age < 18 and age > 65) }`
  stdout = """
    A
    =
    You are eligible if all of these are true:
      [ ] Your GPA is at least 3.0
      [ ] At least one of these is true:
          [ ] Your age is at least 18
          [ ] Your age is at most 65

    """
  stderr = """

    in:10:33: warning: a requirement of "A" rules nobody out
      Nobody can fail the group of 2 conditions from line 10, column 33.
      No applicant can meet all of these:
        - Your age is less than 18 (line 10, column 33)
        - Your age is more than 65 (line 10, column 46)
      Line 1 says that `age` is a whole number from 0 to 120.

    """
  expect run_awards(awards) == CommandResult { stdout, stderr }
}

test "a whole award can rule nobody out, by just some of its conditions" with scenarios {
  awards = `award "A" { veteran or age <= 20 or age >= 21 }`
  stdout = """
    A
    =
    You are eligible if at least one of these is true:
      [ ] You are a veteran
      [ ] Your age is at most 20
      [ ] Your age is at least 21

    """
  stderr = """

    in:10:13: warning: a requirement of "A" rules nobody out
      Nobody can fail the group of 3 conditions from line 10, column 13.
      No applicant can meet all of these:
        - Your age is more than 20 (line 10, column 24)
        - Your age is less than 21 (line 10, column 37)
      Line 1 says that `age` is a whole number from 0 to 120.

    """
  expect run_awards(awards) == CommandResult { stdout, stderr }
}

test "`!=` one choice or `!=` another rules nobody out" with scenarios {
  text = """
    fact field "Your field": one of "Art", "Law"
    award "A" \{ field != "Art" or field != "Law" }

    """
  stdout = """
    A
    =
    You are eligible if at least one of these is true:
      [ ] Your field is not "Art"
      [ ] Your field is not "Law"

    """
  stderr = """

    in:2:13: warning: a requirement of "A" rules nobody out
      Nobody can fail the group of 2 conditions from line 2, column 13.
      No applicant can meet all of these:
        - Your field is "Art" (line 2, column 13)
        - Your field is "Law" (line 2, column 31)
      Line 1 says that `field` is always one of its listed choices.

    """
  expect run_file(text) == CommandResult { stdout, stderr }
}

test "one condition can keep a nested group from ruling anyone out" with scenarios {
  awards = """
    award "A" \{
      age >= 25
      or (age >= 18 and (veteran or not gpa > 35))
    }

    """
  stdout = """
    A
    =
    You are eligible if at least one of these is true:
      [ ] Your age is at least 25
      [ ] All of these are true:
          [ ] Your age is at least 18
          [ ] At least one of these is true:
              [ ] You are a veteran
              [ ] Your GPA is at most 35

    """
  stderr = """

    in:12:22: warning: a requirement of "A" rules nobody out
      Nobody can fail the group of 2 conditions from line 12, column 22.
      No applicant can meet this:
        - Your GPA is more than 35 (line 12, column 37)
      Line 2 says that `gpa` is a number from 0 to 4.0.

    """
  expect run_awards(awards) == CommandResult { stdout, stderr }
}

test "a group is judged alone, and a limit that's in range isn't judged" with scenarios {
  awards = `award "A" { age >= 18 and (age >= 16 or veteran) and gpa <= 4.0 }`
  stdout = """
    A
    =
    You are eligible if all of these are true:
      [ ] Your age is at least 18
      [ ] At least one of these is true:
          [ ] Your age is at least 16
          [ ] You are a veteran
      [ ] Your GPA is at most 4.0

    """
  expect run_awards(awards) == CommandResult { stdout }
}

test "a group with a gap between its alternatives gets no warning" with scenarios {
  awards = `award "A" { gpa <= 2.000 or gpa >= 3 or field = "Art" or field = "Law" }`
  stdout = """
    A
    =
    You are eligible if at least one of these is true:
      [ ] Your GPA is at most 2.000
      [ ] Your GPA is at least 3
      [ ] Your field is "Art"
      [ ] Your field is "Law"

    """
  expect run_awards(awards) == CommandResult { stdout }
}

test "a limit that's outside its fact's range rules nobody out" with scenarios {
  number = each("35", "3,500")
  awards = """
    award "A" \{ pell and gpa <= {number} }

    """
  stdout = """
    A
    =
    You are eligible if all of these are true:
      [ ] You have a Pell Grant
      [ ] Your GPA is at most {number}

    """
  stderr = """

    in:10:22: warning: a requirement of "A" rules nobody out
      Nobody can fail the condition at line 10, column 22.
      No applicant can meet this:
        - Your GPA is more than {number} (line 10, column 22)
      Line 2 says that `gpa` is a number from 0 to 4.0.

    """
  expect run_awards(awards) == CommandResult { stdout, stderr }
}

test "a limit just past its fact's range gets the warning, even in a range's box" with scenarios {
  awards = `award "A" { age >= 18 and age < 121 }`
  stdout = """
    A
    =
    You are eligible if this is true:
      [ ] Your age is at least 18 but less than 121

    """
  stderr = """

    in:10:27: warning: a requirement of "A" rules nobody out
      Nobody can fail the condition at line 10, column 27.
      No applicant can meet this:
        - Your age is at least 121 (line 10, column 27)
      Line 1 says that `age` is a whole number from 0 to 120.

    """
  expect run_awards(awards) == CommandResult { stdout, stderr }
}

test "a counted group that nobody can fail rules nobody out" with scenarios {
  awards = `award "A" { pell and at most 1 of (age < 18, age = 21, age > 65) }`
  stdout = """
    A
    =
    You are eligible if all of these are true:
      [ ] You have a Pell Grant
      [ ] At least 2 of these are true:
          [ ] Your age is at least 18
          [ ] Your age is not 21
          [ ] Your age is at most 65

    """
  stderr = """

    in:10:36: warning: a requirement of "A" rules nobody out
      Nobody can fail the group of 3 conditions from line 10, column 36.
      No applicant can meet this:
        - At least 2 of these are true:
          - Your age is less than 18 (line 10, column 36)
          - Your age is exactly 21 (line 10, column 46)
          - Your age is more than 65 (line 10, column 56)
      Line 1 says that `age` is a whole number from 0 to 120.

    """
  expect run_awards(awards) == CommandResult { stdout, stderr }
}
