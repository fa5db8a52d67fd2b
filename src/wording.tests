import ./model
import ./parser

const declared_facts = """
  fact gpa "Your GPA": number
  fact field "Your field": one of "Art", "Law", "Film or TV", other
  fact veteran: yes "You served", no "You didn't serve"
  """

fn printed(awards: Str) -> Text { checklists(parser.parse("{declared_facts}\n{awards}")) }

// Returns the sentences for a condition and for its negation.
fn both_ways(condition: Str) -> List<Text> {
  lines = printed("award \"A\" \{ {condition} and not {condition} }").lines()
  lines[3..].map(line => Text(line.trim_prefix("  [ ] ")))
}

test "a negated comparison puts the boundary on the other side" {
  expect both_ways("gpa < 3.50") == ["Your GPA is less than 3.50", "Your GPA is at least 3.50"]
  expect both_ways("gpa <= 3") == ["Your GPA is at most 3", "Your GPA is more than 3"]
  expect both_ways("gpa = 3") == ["Your GPA is exactly 3", "Your GPA is not 3"]
}

test "choices and yes-or-no facts read as sentences" {
  expect both_ways("veteran") == ["You served", "You didn't serve"]
  expect both_ways(`field = "Art"`) == [`Your field is "Art"`, `Your field is not "Art"`]
  expect both_ways(`field in ("Law", "Film or TV", "Art")`) == [
    `Your field is "Law", "Film or TV" or "Art"`,
    `Your field is neither "Law", "Film or TV" nor "Art"`,
  ]
}

test "each award has a title, and its groups are indented" {
  awards = """
    award "Café" \{ veteran }
    award "B" \{ not (gpa < 3 and (veteran or (gpa < 2 and field = "Art"))) }
    """
  expect printed(awards) == """
    Café
    ====
    You are eligible if this is true:
      [ ] You served

    B
    =
    You are eligible if at least one of these is true:
      [ ] Your GPA is at least 3
      [ ] All of these are true:
          [ ] You didn't serve
          [ ] At least one of these is true:
              [ ] Your GPA is at least 2
              [ ] Your field is not "Art"

    """
}

test "the printed words admit the same people as the file's text" (seed: u64) {
  for world in model.worlds(seed) {
    checklist_text = checklists(parser.parse(world.file()))
    as_read = model.read_back(checklist_text.lines()[2..])
    for person in world.everyone {
      expect as_read.admits(person) == world.formula.admits(person)
    }
  }
}

test "a text is printed with its invisible characters, which some spellings need" {
  expect printed("award \"دانش\u{200c}آموز\" \{ veteran }").starts_with("دانش\u{200c}آموز\n")
}
