// The errors that the command prints for a malformed file.
import server/scenarios { CommandResult }
import /src/main { nursing, run_awards, run_file }

test "a mistake in a later award is pointed at, and no checklist is printed" with scenarios {
  stderr = """
    in:14:20: error: expected a number, but found `}`
      award "奖" \{ age >= }
                          ^

    """
  expect run_file(concat([nursing, "award \"奖\" \{\tage >= }\n"]))
    == CommandResult { exit_code: 1, stderr }
}

test "a mistake in a very long line still has its place" with scenarios {
  expect run_file(" ".repeat(200) + "$")
    == CommandResult { exit_code: 1, stderr: "in:1:201: error: unexpected `$`\n" }
}

test "an empty file is refused" with scenarios {
  stderr = "in:1:1: error: expected an `award`, but found the end of the file\n"
  expect run_file("") == CommandResult { exit_code: 1, stderr }
}

test "a point is refused for a whole-number fact, in a condition or a range" with scenarios {
  income = `fact income "Your income": whole number from 0`
  (text, start) = each(
    ("{income}\naward \"A\" \{ income <= 40.000 }\n", "in:2:23: error: `40.000`"),
    ("{income} to 500.000\naward \"A\" \{ income <= 40,000 }\n", "in:1:51: error: `500.000`"),
  )
  run = run_file(text)
  expect run.exit_code == 1 and run.stdout.is_empty()
  expect run.stderr.lines()[0]
    == "{start} has a point; write a whole number with no point, and with commas for thousands"
}

test "someone who copies the example has `60.000` refused as an income" with scenarios {
  run = run_file(nursing.replace("60,000", "60.000"))
  expect run.exit_code == 1 and run.stdout.is_empty()
  expect run.stderr.starts_with("in:12:21: error: `60.000` has a point")
}

test "choices that differ only by a pasted apostrophe or dash are refused" with scenarios {
  (choices, place) = each((`"St. Mary's", "St. Mary’s"`, "1:49"), (`"K-12", "K–12"`, "1:43"))
  text =
    "fact school \"Your school\": one of {choices}, other\naward \"A\" \{ school = \"K-12\" }\n"
  result = run_file(text)
  expect result.exit_code == 1 and result.stdout == ""
  expect result.stderr.starts_with("in:{place}: error:")
  expect result.stderr.contains("is already used on line 1")
}

test "a bad count or a bare `and` is pointed at, and no checklist is printed" with scenarios {
  (awards, start) = each(
    (
      "award \"A\" \{ pell }\naward \"B\" \{ at most 3 of (firstgen, pell, rural) }\n",
      "in:11:21: error: this list has 3 parts",
    ),
    (
      "award \"A\" \{ at least 2 of (firstgen, pell and rural) }\n",
      "in:10:43: error: `and` can't go",
    ),
  )
  run = run_awards(awards)
  expect run.exit_code == 1 and run.stdout.is_empty() and run.stderr.starts_with(start)
}

test "`and` mixed with `or` is pointed at, and no checklist is printed" with scenarios {
  awards = """
    award "A" \{ pell }
    award "B" \{ pell and age >= 18 or age >= 65 }

    """
  run = run_awards(awards)
  expect run.exit_code == 1 and run.stdout.is_empty()
  expect run.stderr.starts_with("in:11:32: error: `and` and `or` are mixed here")
}

test "a comma after a number is refused once a counted group's list has ended" with scenarios {
  run = run_awards(`award "A" { at least 1 of (income <= 40,000, pell) and income >= 1, 000 }`)
  expect run.exit_code == 1 and run.stdout.is_empty()
  expect run.stderr.starts_with("in:10:66: error: `1,` isn't a number")
}

// Changes one byte of the example, or cuts it off there.
test "a damaged file gets a checklist or an error, and never both" (position: u16, new_byte: u8?)
    with scenarios {
  var damaged = copy nursing
  at = Int(position) % damaged.size
  if new_byte is some(byte) { damaged[at] = byte } else { damaged.truncate(at) }
  run = run_file(damaged)
  if run.stdout.is_empty() {
    expect run.exit_code == 1 and run.stderr.starts_with("in:") and run.stderr.contains(": error: ")
  } else {
    expect run.exit_code == 0 and not run.stderr.contains(": error: ")
  }
}
