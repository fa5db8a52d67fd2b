import ./model
import ./parser
import ./samples { declared_facts, file_with }
import ./unjoined

fn printed(text: Str) -> Text { checklists(parser.parse(text)) }

// Returns the sentences for a condition and for its negation.
fn both_ways(condition: Str) -> List<Text> {
  lines = printed(file_with("{condition} or not {condition}")).lines()
  lines[3..].map(line => Text(line.trim_prefix("  [ ] ")))
}

test "a negated comparison puts the boundary on the other side" {
  expect both_ways("gpa < 3.50") == ["Your GPA is less than 3.50", "Your GPA is at least 3.50"]
  expect both_ways("gpa <= 3") == ["Your GPA is at most 3", "Your GPA is more than 3"]
  expect both_ways("gpa = 3") == ["Your GPA is exactly 3", "Your GPA is not 3"]
}

test "choices and yes-or-no facts read as sentences" {
  expect both_ways("veteran") == ["You served", "You didn't serve"]
  expect both_ways(`field = "Art"`) == [`Your field is "Art"`, `Your field is not "Art"`]
  expect both_ways(`field in ("Law", "Film or TV", "Art")`) == [
    `Your field is "Law", "Film or TV" or "Art"`,
    `Your field is neither "Law", "Film or TV" nor "Art"`,
  ]
}

fn only_box(rule: Str) -> Text {
  text = printed(file_with(rule))
  text.trim_prefix("A\n=\nYou are eligible if this is true:\n  [ ] ").trim_suffix("\n")
}

test "a range says which ends are included, and keeps their spelling" {
  expect only_box("gpa <= 1,000 and gpa >= 2.50") == "Your GPA is between 2.50 and 1,000, inclusive"
  expect only_box("gpa < 1000 and gpa >= 2.50") == "Your GPA is at least 2.50 but less than 1000"
  expect only_box("gpa > -2 and gpa <= -1.0") == "Your GPA is more than -2 but at most -1.0"
  expect only_box("gpa > 2 and gpa < 3") == "Your GPA is more than 2 but less than 3"
}

test "a range isn't worded with `between` if its ends are the wrong way round" {
  expect only_box("gpa >= 3.000001 and gpa <= 3") == "Your GPA is at least 3.000001 but at most 3"
  expect only_box("gpa >= 3.0 and gpa <= 3") == "Your GPA is between 3.0 and 3, inclusive"
}

test "each award has a title, and its groups are indented" {
  awards = """
    award "Café" \{ veteran }
    award "B" \{ not (gpa < 3 and (veteran or (gpa < 2 and field = "Art"))) }
    """
  expect printed("{declared_facts}\n{awards}") == """
    Café
    ====
    You are eligible if this is true:
      [ ] You served

    B
    =
    You are eligible if at least one of these is true:
      [ ] Your GPA is at least 3
      [ ] All of these are true:
          [ ] You didn't serve
          [ ] At least one of these is true:
              [ ] Your GPA is at least 2
              [ ] Your field is not "Art"

    """
}

test "the printed words admit the same people as the file's text" (seed: u64) {
  for world in model.worlds(seed) {
    checklist_text = printed(world.file())
    as_read = model.read_back(checklist_text.lines()[2..])
    for person in world.everyone {
      expect as_read.admits(person) == world.formula.admits(person)
    }
  }
}

test "a text is printed with its invisible characters, which some spellings need" {
  title = "دانش\u{200c}آموز"
  expect printed("{declared_facts}\naward \"{title}\" \{ veteran }").starts_with("{title}\n")
}

// A printed line, with the boxes that are directly under it.
data Outline { line: Text, under: List<Outline> = [] }

fn outlines(lines: [Str], indent: Str) -> List<Outline> {
  starts = List.filled_by(lines.size, at => at).filter(at => lines[at].starts_with("{indent}[ ] "))
  List.filled_by(starts.size, index => {
    end = starts.get(index + 1) else lines.size
    Outline {
      line: lines[starts[index]].trim_prefix("{indent}[ ] "),
      under: outlines(lines[starts[index] + 1..end], "{indent}    "),
    }
  })
}

fn outline_of(award: Str) -> Outline {
  Outline { line: award.lines()[2], under: outlines(award.lines()[3..], "  ") }
}

// Joins ranges by the printed words alone, as README.md describes it.
fn joined_by_hand(outline: Outline) -> Outline {
  var under = outline.under.map(joined_by_hand)
  if not outline.line.lower_ascii().ends_with("all of these are true:") {
    return Outline { ..outline, under }
  }

  for subject in Set.of(outline.under.map(box => Text(box.line.cut_text(" is ").0))) {
    [lower] = limits_on(under, subject, ["at least", "more than"]) else continue
    [upper] = limits_on(under, subject, ["at most", "less than"]) else continue
    is_between = (lower.words, upper.words) is ("at least", "at most")
      and model.value_of(lower.number) <= model.value_of(upper.number)
    under[min(lower.at, upper.at)].line = if is_between {
      "{subject} is between {lower.number} and {upper.number}, inclusive"
    } else {
      "{subject} is {lower.words} {lower.number} but {upper.words} {upper.number}"
    }

    _ = under.remove(max(lower.at, upper.at))
  }

  if under.size > 1 { return Outline { ..outline, under } }
  if outline.line == "All of these are true:" { return under[0] }

  Outline { line: "You are eligible if this is true:", under }
}

data PrintedLimit { at: Int, words: Text, number: Text }

fn limits_on(under: [Outline], subject: Str, wanted: [Str]) -> List<PrintedLimit> {
  var found = List<PrintedLimit>()
  for at, box in under {
    rest = box.line.strip_prefix("{subject} is ") else continue
    if rest.cut_last(' ') is (words, some(number)) and wanted.has(words) {
      found.push(PrintedLimit { at, words, number })
    }
  }

  found
}

test "a checklist has just the ranges that joining its lines by hand would give" (seed: u64) {
  for world in model.worlds(seed) {
    expect outline_of(printed(world.file()))
      == joined_by_hand(outline_of(unjoined.checklists(world.file())))
  }
}

test "the worlds reach each kind of range" {
  drawn = model.worlds_of_first_seeds(30)
  text = drawn.map(world => printed(world.file())).join("")
  expect text.contains(" is between ")
  for lower in [" is at least ", " is more than "] {
    for upper in [" but at most ", " but less than "] {
      expect text.lines().any(line => line.contains(lower) and line.contains(upper))
    }
  }
}
