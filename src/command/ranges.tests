// How the command joins two limits into a range on a checklist.
import server/scenarios { CommandResult }
import /src/main { run_awards }

test "a range takes one box, where the earlier of its limits was" with scenarios {
  awards = `award "A" { age <= 24 and pell and age >= 18 and gpa >= 3.0 and sai <= 5,000 }`
  stdout = """
    A
    =
    You are eligible if all of these are true:
      [ ] Your age is between 18 and 24, inclusive
      [ ] You have a Pell Grant
      [ ] Your GPA is at least 3.0
      [ ] Your aid index is at most 5,000

    """
  expect run_awards(awards) == CommandResult { stdout }
}

test "a range that leaves out an end keeps each end's words" with scenarios {
  awards = """
    award "A" \{ gpa >= 3.0 and gpa < 3.50 }
    award "B" \{ sai <= 7,395 and sai > -1,500 and age > 17 and age < 25 }

    """
  stdout = """
    A
    =
    You are eligible if this is true:
      [ ] Your GPA is at least 3.0 but less than 3.50

    B
    =
    You are eligible if all of these are true:
      [ ] Your aid index is more than -1,500 but at most 7,395
      [ ] Your age is more than 17 but less than 25

    """
  expect run_awards(awards) == CommandResult { stdout }
}

test "limits are joined after they're turned around and their groups are merged" with scenarios {
  awards = """
    award "A" \{ pell and not (age < 18 or age > 24) }
    award "B" \{ gpa >= 2.5 and (pell and not gpa >= 3.0) }

    """
  stdout = """
    A
    =
    You are eligible if all of these are true:
      [ ] You have a Pell Grant
      [ ] Your age is between 18 and 24, inclusive

    B
    =
    You are eligible if all of these are true:
      [ ] Your GPA is at least 2.5 but less than 3.0
      [ ] You have a Pell Grant

    """
  expect run_awards(awards) == CommandResult { stdout }
}

test "a range replaces its group, but doesn't reach into another" with scenarios {
  awards = """
    award "A" \{ pell or (sai >= 0 and sai <= 7,395) }
    award "B" \{ age >= 18 and (pell or age <= 24) }

    """
  stdout = """
    A
    =
    You are eligible if at least one of these is true:
      [ ] You have a Pell Grant
      [ ] Your aid index is between 0 and 7,395, inclusive

    B
    =
    You are eligible if all of these are true:
      [ ] Your age is at least 18
      [ ] At least one of these is true:
          [ ] You have a Pell Grant
          [ ] Your age is at most 24

    """
  expect run_awards(awards) == CommandResult { stdout }
}

test "a second lower limit stops a join, and `!=` doesn't" with scenarios {
  awards = """
    award "A" \{ gpa >= 2.0 and age != 21 and age >= 18 and gpa >= 3.0 and gpa <= 3.5 and age <= 24 }

    """
  stdout = """
    A
    =
    You are eligible if all of these are true:
      [ ] Your GPA is at least 2.0
      [ ] Your age is not 21
      [ ] Your age is between 18 and 24, inclusive
      [ ] Your GPA is at least 3.0
      [ ] Your GPA is at most 3.5

    """
  expect run_awards(awards) == CommandResult { stdout }
}

test "alternatives aren't joined, and a backward range never says `between`" with scenarios {
  awards = """
    award "A" \{ age < 18 or age >= 65 }
    award "B" \{ gpa >= 3.8 and gpa <= 3.5 }

    """
  stdout = """
    A
    =
    You are eligible if at least one of these is true:
      [ ] Your age is less than 18
      [ ] Your age is at least 65

    B
    =
    You are eligible if this is true:
      [ ] Your GPA is at least 3.8 but at most 3.5

    """
  result = run_awards(awards)
  expect result.exit_code == 0 and result.stdout == stdout
  expect result.stderr.contains("in:11:1: warning: nobody can qualify for \"B\"")
}
