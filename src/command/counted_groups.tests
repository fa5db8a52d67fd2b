// How the command prints counted groups on a checklist.
import server/scenarios { CommandResult }
import /src/main { run_awards }

test "a counted group has a box for each of its parts" with scenarios {
  awards = """
    award "A" \{ age >= 17 and at least 2 of (firstgen, age >= 25, income <= 40,000, (pell or rural)) }

    """
  stdout = """
    A
    =
    You are eligible if all of these are true:
      [ ] Your age is at least 17
      [ ] At least 2 of these are true:
          [ ] You are first-generation
          [ ] Your age is at least 25
          [ ] Your income is at most 40,000
          [ ] At least one of these is true:
              [ ] You have a Pell Grant
              [ ] You live in a rural area

    """
  expect run_awards(awards) == CommandResult { stdout }
}

test "a counted group is turned around so that every tick helps" with scenarios {
  awards = """
    award "A" \{ not at least 2 of (age >= 25, not firstgen, (pell and rural), income > 60,000) }
    award "B" \{ at most 1 of (age >= 25, income > 60,000, at least 2 of (firstgen, pell, rural)) }
    award "C" \{ not at most 1 of (firstgen, pell, rural) }

    """
  stdout = """
    A
    =
    You are eligible if at least 3 of these are true:
      [ ] Your age is less than 25
      [ ] You are first-generation
      [ ] At least one of these is true:
          [ ] You have no Pell Grant
          [ ] You don't live in a rural area
      [ ] Your income is at most 60,000

    B
    =
    You are eligible if at least 2 of these are true:
      [ ] Your age is less than 25
      [ ] Your income is at most 60,000
      [ ] At least 2 of these are true:
          [ ] You are not first-generation
          [ ] You have no Pell Grant
          [ ] You don't live in a rural area

    C
    =
    You are eligible if at least 2 of these are true:
      [ ] You are first-generation
      [ ] You have a Pell Grant
      [ ] You live in a rural area

    """
  expect run_awards(awards) == CommandResult { stdout }
}

test "a counted group that needs one part or all of them is merged" with scenarios {
  awards = """
    fact at: yes "You study athletic training", no "You don't study athletic training"
    award "A" \{ at most 0 of (pell, rural) and (age >= 25 or at least 1 of (at, firstgen)) }

    """
  stdout = """
    A
    =
    You are eligible if all of these are true:
      [ ] You have no Pell Grant
      [ ] You don't live in a rural area
      [ ] At least one of these is true:
          [ ] Your age is at least 25
          [ ] You study athletic training
          [ ] You are first-generation

    """
  expect run_awards(awards) == CommandResult { stdout }
}
