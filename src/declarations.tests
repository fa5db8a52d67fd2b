import ./samples { mistake_from }

// Declares a fact by each line, which leaves out the word `fact`.
fn declare(lines: [Text]) -> List<Fact> {
  var input = Reader(lines.join("\n")), declared = Declarations()
  while not input.is_at_end() { declared.parse_fact(edit input) }
  declared.facts
}

fn low_and_high(line: Text) -> (Int, Int) {
  fact = declare([line])[0]
  (fact.low, fact.high)
}

fn mistake_in(lines: [Text]) -> Text {
  mistake_from(() => { _ = declare(lines) })
}

test "each kind of fact has its possible answers" {
  expect low_and_high(`age "Age": whole number from 16 to 120`) == (16, 120)
  expect low_and_high(`gpa "GPA": number to 4`) == (-scale_end, 8_000_000)
  expect low_and_high(`income "Income": number from 0`) == (0, scale_end)
  expect low_and_high(`field "Field": one of "Art", "Law"`) == (0, 1)
  expect low_and_high(`field "Field": one of "Art", "Law", other`) == (0, 2)
  expect low_and_high(`veteran: yes "You served", no "You didn't serve"`) == (0, 1)
}

test "a declaration's mistakes have their places" {
  expect mistake_in([`not "Not": number`]) == "1:1: `not` is a keyword, so it can't name a fact"
  expect mistake_in([`a "A": number`, `a "B": number`]) == "2:1: `a` is already declared on line 1"
  expect mistake_in([`a "A": date`])
    == "1:8: expected `number`, `whole number` or `one of`, but found `date`"
  expect mistake_in([`a: number`])
    == "1:4: expected `yes`, or the fact's wording before the `:`, but found `number`"
  expect mistake_in([`a "A": number from 2 to 1.5`]) == "1:15: this range starts above its end"
  expect mistake_in([`a "A": whole number to 1.5`])
    == "1:24: `1.5` has a point; write a whole number with no point, and with commas for thousands"
  expect mistake_in([`a "A": whole number from 0.0`]).starts_with("1:26: `0.0` has a point;")
  expect mistake_in([`a "A": one of "x",`])
    == "1:19: expected `other` or a choice in double quotes, but found the end of the file"
  expect mistake_in([`a: yes "Y"`]) == "1:11: expected `,`, but found the end of the file"
}

test "wording that a student couldn't tell apart is refused" {
  expect mistake_in([`a "Your age": number`, `b "your  Age": number`])
    == `2:3: "your Age" is already used on line 1`
  expect mistake_in([`a: yes "Y", no "Y"`]) == `1:16: "Y" is already used on line 1`
  expect mistake_in([`a "A": one of "Art", "art"`]) == `1:22: "art" is already used on line 1`
}
