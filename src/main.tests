// These tests run the real main on a simulated machine.
import server/scenarios { CommandResult, run_command, start_command }

const nursing: [u8] = embed "../examples/nursing.rules"

const clashing: [u8] = embed "../examples/clashing.rules"

const nursing_checklist = """
  Prairie Health Scholarship
  ==========================
  You are eligible if all of these are true:
    [ ] Your age is at least 17
    [ ] Your field of study is "Nursing" or "Biology"
    [ ] At least one of these is true:
        [ ] Your grade average is at least 3.5
        [ ] All of these are true:
            [ ] You are a veteran
            [ ] Your grade average is at least 3.0
    [ ] At least one of these is true:
        [ ] Your family's yearly income in dollars is at most 60,000
        [ ] Your age is at least 24

  """

// Runs a test's commands on a machine whose file `in` has these contents.
fn with_file(contents: [u8], scene: fn()) {
  scenarios.run(main, autostart: false, () => {
    scenarios.write_file("in", contents)
    scene()
  })
}

test "the example is printed, from a file or from standard input" with scenarios {
  with_file(nursing, () => {
    expect run_command("in") == CommandResult { stdout: nursing_checklist }
    expect run_command("", input: nursing.utf8_lossy())
      == CommandResult { stdout: nursing_checklist }
  })
}

test "a file saved on Windows gives the same checklist" with scenarios {
  with_file(concat(["\u{feff}", nursing.replace("\n", "\r\n")]), () => {
    expect run_command("in") == CommandResult { stdout: nursing_checklist }
  })
}

test "warnings go to standard error, and the checklists keep every condition" with scenarios {
  stdout = """
    Returning Student Grant
    =======================
    You are eligible if all of these are true:
      [ ] Your age is at least 25
      [ ] At least one of these is true:
          [ ] Your age is less than 21
          [ ] Your grade average is at least 3.0

    Honors Prize
    ============
    You are eligible if all of these are true:
      [ ] Your grade average is at least 3.8
      [ ] Your age is at most 30
      [ ] Your grade average is at most 3.5

    """
  stderr = """

    in:6:8: warning: one way to qualify for "Returning Student Grant" is impossible, but another remains
      The impossible alternative is the condition at line 6, column 8.
      No applicant can meet all of these:
        - Your age is at least 25 (line 5, column 3)
        - Your age is less than 21 (line 6, column 8)
      Line 1 says that `age` is a whole number from 0 to 120.

    in:9:1: warning: nobody can qualify for "Honors Prize"
      No applicant can meet all of these:
        - Your grade average is at least 3.8 (line 10, column 3)
        - Your grade average is at most 3.5 (line 11, column 24)
      Line 2 says that `gpa` is a number from 0 to 4.0.

    """
  with_file(clashing, () => { expect run_command("in") == CommandResult { stdout, stderr } })
}

test "a mistake in a later award is pointed at, and no checklist is printed" with scenarios {
  with_file(concat([nursing, "award \"奖\" \{\tage >= }\n"]), () => {
    stderr = """
      in:14:20: error: expected a number, but found `}`
        award "奖" \{ age >= }
                            ^

      """
    expect run_command("in") == CommandResult { exit_code: 1, stderr }
  })
}

test "a point is refused for a whole-number fact, in a condition or a range" with scenarios {
  income = `fact income "Your income": whole number from 0`
  (text, start) = each(
    ("{income}\naward \"A\" \{ income <= 40.000 }\n", "in:2:23: error: `40.000`"),
    ("{income} to 500.000\naward \"A\" \{ income <= 40,000 }\n", "in:1:51: error: `500.000`"),
  )
  with_file(text, () => {
    run = run_command("in")
    expect run.exit_code == 1 and run.stdout.is_empty()
    expect run.stderr.lines()[0]
      == "{start} has a point; write a whole number with no point, and with commas for thousands"
  })
}

test "a mistake in a very long line still has its place" with scenarios {
  with_file(" ".repeat(200) + "$", () => {
    expect run_command("in")
      == CommandResult { exit_code: 1, stderr: "in:1:201: error: unexpected `$`\n" }
  })
}

test "a second file is refused, and isn't silently left out" with scenarios {
  with_file(nursing, () => {
    run = run_command("in in")
    expect run.exit_code == 2 and run.stdout.is_empty()
  })
}

// Changes one byte of the example, or cuts it off there.
test "a damaged file gets a checklist or an error, and never both" (position: u16, new_byte: u8?)
    with scenarios {
  var damaged = copy nursing
  at = Int(position) % damaged.size
  if new_byte is some(byte) { damaged[at] = byte } else { damaged.truncate(at) }
  with_file(damaged, () => {
    run = run_command("in")
    if run.stdout.is_empty() {
      expect run.exit_code == 1
        and run.stderr.starts_with("in:")
        and run.stderr.contains(": error: ")
    } else {
      expect run.exit_code == 0 and not run.stderr.contains(": error: ")
    }
  })
}

test "an empty file, a missing file and --help" with scenarios {
  with_file("", () => {
    stderr = "in:1:1: error: expected an `award`, but found the end of the file\n"
    expect run_command("in") == CommandResult { exit_code: 1, stderr }
    expect run_command("x")
      == CommandResult { exit_code: 2, stderr: "eligibility: \"x\": no such file or folder\n" }
    expect run_command("--help").stdout.contains("usage")
  })
}

test "a reader that goes away ends the tool with 3" with scenarios {
  with_file(nursing, () => {
    process = start_command("in")
    process.close_output()
    expect process.wait_for_exit(1m) == 3
  })
}
