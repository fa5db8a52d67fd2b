import ./parser

fn warnings_in(text: Str) -> List<Warning> {
  file = parser.parse(text)
  about(file.facts, file.awards[0])
}

fn message_for(kind: Str, rule: Str) -> Text {
  warnings_in("fact x \"X\": {kind}\naward \"A\" \{\n{rule} }")[0].message
}

test "a clash keeps its groups" {
  expect message_for("number", "x = 1 and (x = 2 or x = 3)") == """
    nobody can qualify for "A"
      No applicant can meet all of these:
        - X is exactly 1 (line 3, column 1)
        - At least one of these is true:
          - X is exactly 2 (line 3, column 12)
          - X is exactly 3 (line 3, column 21)
    """
}

test "a clash names the declaration that limits its fact" {
  expect message_for(`one of "P"`, `x != "P"`) == """
    nobody can qualify for "A"
      No applicant can meet this:
        - X is not "P" (line 3, column 1)
      Line 1 says that `x` is always one of its listed choices.
    """
  expect message_for("whole number", "x > 1 and x < 2").ends_with("`x` is a whole number.")
  expect message_for("number from 0", "x < 0").ends_with("`x` is a number that's at least 0.")
  expect message_for("number to 4.0", "x > 4").ends_with("`x` is a number that's at most 4.0.")
}
