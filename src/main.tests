// These tests run the real main on a simulated machine. They cover the examples, the command line,
// reading a file, and the exit codes. Those in command/ use the same helpers, and have a file for
// each kind of thing that it prints.
import server/scenarios { CommandResult, run_command, start_command }

pub const nursing: [u8] = embed "../examples/nursing.rules"

const clashing: [u8] = embed "../examples/clashing.rules"

const nursing_checklist = """
  Prairie Health Scholarship
  ==========================
  You are eligible if all of these are true:
    [ ] Your age is at least 17
    [ ] Your field of study is "Nursing" or "Biology"
    [ ] At least one of these is true:
        [ ] Your grade average is at least 3.5
        [ ] All of these are true:
            [ ] You are a veteran
            [ ] Your grade average is at least 3.0
    [ ] At least one of these is true:
        [ ] Your family's yearly income in dollars is at most 60,000
        [ ] Your age is at least 24

  """

// Runs a test's commands on a machine whose file `in` has these contents.
fn with_file(contents: [u8], scene: fn()) {
  scenarios.run(main, autostart: false, () => {
    scenarios.write_file("in", contents)
    scene()
  })
}

// Runs the command on a file named `in` that has these contents.
pub fn run_file(contents: [u8]) -> CommandResult {
  var result = CommandResult {}
  with_file(contents, () => { result = run_command("in") })
  result
}

const student_facts = """
  fact age "Your age": whole number from 0 to 120
  fact gpa "Your GPA": number from 0 to 4.0
  fact income "Your income": whole number from 0
  fact sai "Your aid index": whole number from -1,500
  fact field "Your field": one of "Art", "Law", other
  fact veteran: yes "You are a veteran", no "You are not a veteran"
  fact firstgen: yes "You are first-generation", no "You are not first-generation"
  fact pell: yes "You have a Pell Grant", no "You have no Pell Grant"
  fact rural: yes "You live in a rural area", no "You don't live in a rural area"

  """

// Runs the command on a file that has `student_facts`, and then these awards from line 10 on.
pub fn run_awards(awards: Str) -> CommandResult { run_file(student_facts + awards) }

test "the example is printed, from a file or from standard input" with scenarios {
  with_file(nursing, () => {
    expect run_command("in") == CommandResult { stdout: nursing_checklist }
    expect run_command("", input: nursing.utf8_lossy())
      == CommandResult { stdout: nursing_checklist }
  })
}

test "warnings go to standard error, and the checklists keep every condition" with scenarios {
  stdout = """
    Returning Student Grant
    =======================
    You are eligible if all of these are true:
      [ ] Your age is at least 25
      [ ] At least one of these is true:
          [ ] Your age is less than 21
          [ ] Your grade average is at least 3.0

    Honors Prize
    ============
    You are eligible if all of these are true:
      [ ] Your grade average is at least 3.8 but at most 3.5
      [ ] Your age is at most 30

    """
  stderr = """

    in:6:8: warning: one way to qualify for "Returning Student Grant" is impossible, but another remains
      The impossible alternative is the condition at line 6, column 8.
      No applicant can meet all of these:
        - Your age is at least 25 (line 5, column 3)
        - Your age is less than 21 (line 6, column 8)
      Line 1 says that `age` is a whole number from 0 to 120.

    in:9:1: warning: nobody can qualify for "Honors Prize"
      No applicant can meet all of these:
        - Your grade average is at least 3.8 (line 10, column 3)
        - Your grade average is at most 3.5 (line 11, column 24)
      Line 2 says that `gpa` is a number from 0 to 4.0.

    """
  expect run_file(clashing) == CommandResult { stdout, stderr }
}

test "a file saved on Windows gives the same checklist" with scenarios {
  expect run_file(concat(["\u{feff}", nursing.replace("\n", "\r\n")]))
    == CommandResult { stdout: nursing_checklist }
}

test "a file saved on Windows can come from standard input, with its comments" with scenarios {
  text = """
    \u{feff}# Saved on Windows.
    fact field "Your field": one of "Art", "Law", "Film or TV", other
    fact pell: yes "You have a Pell Grant", no "You have no Pell Grant"
    award "Café  Prize" \{
      not (field in ("Law", "Film or TV", "Art") and not pell)  # and pell
    }

    """
  stdout = """
    Café Prize
    ==========
    You are eligible if at least one of these is true:
      [ ] Your field is neither "Law", "Film or TV" nor "Art"
      [ ] You have a Pell Grant

    """
  with_file("", () => {
    expect run_command("", input: text.replace("\n", "\r\n")) == CommandResult { stdout }
  })
}

test "a second file is refused, and isn't silently left out" with scenarios {
  with_file(nursing, () => {
    run = run_command("in in")
    expect run.exit_code == 2 and run.stdout.is_empty()
  })
}

test "a missing file ends the tool with 2" with scenarios {
  stderr = "eligibility: \"x\": no such file or folder\n"
  with_file("", () => {
    expect run_command("x") == CommandResult { exit_code: 2, stderr }
  })
}

test "--help shows the usage" with scenarios {
  with_file("", () => { expect run_command("--help").stdout.contains("usage") })
}

test "a reader that goes away ends the tool with 3" with scenarios {
  with_file(nursing, () => {
    process = start_command("in")
    process.close_output()
    expect process.wait_for_exit(1m) == 3
  })
}
