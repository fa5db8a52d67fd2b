import ./model { Formula, World }
import ./samples { file_with }
import ./unjoined

fn warnings_in(text: Str) -> List<Warning> {
  sample = samples.parse(text)
  about(sample.facts, sample.award)
}

fn is_of_loophole(warning: Warning) -> Bool { warning.message.starts_with("a requirement of") }

fn contradictions_in(text: Str) -> List<Warning> {
  warnings_in(text).filter(warning => not is_of_loophole(warning))
}

fn message_for(kind: Str, rule: Str) -> Text {
  warnings_in(file_with(rule, "fact x \"X\": {kind}"))[0].message
}

test "a clash keeps its groups" {
  expect message_for("number", "x = 1 and (x = 2 or x = 3)") == """
    nobody can qualify for "A"
      No applicant can meet all of these:
        - X is exactly 1 (line 3, column 1)
        - At least one of these is true:
          - X is exactly 2 (line 3, column 12)
          - X is exactly 3 (line 3, column 21)
    """
}

test "a clash names the declaration that limits its fact" {
  expect message_for(`one of "P"`, `x != "P"`) == """
    nobody can qualify for "A"
      No applicant can meet this:
        - X is not "P" (line 3, column 1)
      Line 1 says that `x` is always one of its listed choices.
    """
  expect message_for("whole number", "x > 1 and x < 2").ends_with("`x` is a whole number.")
  expect message_for("number from 0", "x < 0").ends_with("`x` is a number that's at least 0.")
  expect message_for("number to 4.0", "x > 4").ends_with("`x` is a number that's at most 4.0.")
}

test "groups that rule nobody out come last, even inside what's impossible" {
  impossible = "(x > 1 or x < 2) and (x > 3 or x < 4) and x < 0"
  rule = each("({impossible})", "({impossible}) or x = 1")
  found = warnings_in(file_with(rule, `fact x "X": number from 0`))
  expect found.map(is_of_loophole) == [false, true, true]
  expect found[1..].map(warning => warning.place.column) == [3, 24]
}

fn numbers_from(start: Int, count: Int) -> List<Int> { List.filled_by(count, at => start + at) }

fn all_lines(world: World) -> List<Int> {
  numbers_from(model.first_line, world.formula.source().lines().size)
}

fn number_after(text: Str, marker: Str) -> Int? {
  rest = try text.cut_text(marker).1
  rest[..rest.skip(0, ascii_set("0123456789"))].to_int()
}

// The lines of the conditions that a warning is about, going by what it says.
fn lines_blamed(world: World, warning: Warning) -> List<Int> {
  if warning.message.starts_with("nobody can qualify") { return all_lines(world) }
  numbers_from(warning.place.line, number_after(warning.message, "alternative is the ") else 1)
}

// Whether anyone can qualify by one of `lines`, if only the `required` conditions are tested.
fn is_open(world: World, lines: [Int], required: [Int]) -> Bool {
  world.everyone.any(
    person => world.formula.lines_used(person, required).any(line => lines.has(line))
  )
}

test "warnings cover just the conditions by which nobody can qualify" (seed: u64) {
  for world in model.worlds(seed) {
    found = contradictions_in(world.file())
    lines = all_lines(world)
    usable = Set.of(world.everyone.flat_map(person => world.formula.lines_used(person, lines)))
    expect found.flat_map(warning => lines_blamed(world, warning))
      == lines.filter(line => not usable.has(line))
    expect found.any(warning => warning.message.starts_with("nobody can qualify"))
      == not world.everyone.any(person => world.formula.admits(person))
  }
}

// A clash as it reads, with the lines that it cites.
data PrintedClash { formula: Formula, lines: List<Int> }

fn clashes_in(warning: Warning) -> List<PrintedClash> {
  warning.message.split_text("No applicant").list()[1..].map(clash => {
    items = clash.lines().filter(line => line.trim().starts_with("- "))
    heading = "No applicant{clash.lines()[0]}"
    PrintedClash {
      formula: model.read_back([heading[..]] + items.map(line => line.cut_text(" (line").0)),
      lines: items.filter_map(line => number_after(line, "(line ")),
    }
  })
}

test "each printed clash is impossible, is to blame, and has no spare condition" (seed: u64) {
  for world in model.worlds(seed) {
    for warning in contradictions_in(world.file()) {
      blamed = lines_blamed(world, warning)
      clashes = clashes_in(warning)
      expect not clashes.is_empty()
      for clash in clashes {
        expect not world.everyone.any(person => clash.formula.admits(person))
        expect not is_open(world, blamed, clash.lines)
        for spare in clash.lines {
          expect is_open(world, blamed, clash.lines.filter(line => line != spare))
        }
      }
    }
  }
}

// Gives a printed clash the lines of a world's file, and tests just its conditions on `kept`.
fn can_meet_clash(world: World, clash: PrintedClash, kept: [Int]) -> Bool {
  required = kept.filter_map(line => clash.lines.find(line)).map(at => model.first_line + at)
  world.everyone.any(person => not clash.formula.lines_used(person, required).is_empty())
}

// A count that was too high would still make a clash impossible, so this looks for that.
test "a clash reads true with each condition once, and with none to spare" (seed: u64) {
  for world in model.worlds(seed) {
    for clash in warnings_in(world.file()).flat_map(clashes_in) {
      expect Set.of(clash.lines).size == clash.lines.size
      expect not can_meet_clash(world, clash, clash.lines)
      for spare in clash.lines {
        expect can_meet_clash(world, clash, clash.lines.filter(line => line != spare))
      }
    }
  }
}

test "a clash cites each condition where the file has it, in the checklist's words" (seed: u64) {
  for world in model.worlds(seed) {
    text = world.file()
    printed = unjoined.checklists(text)
    sentences = printed.lines().filter_map(line => line.cut_text("[ ] Fact ").1)

    var citations = List<Text>()
    for at, line in world.formula.source().lines() {
      column = model.name_start(line) + 1
      citations.push("{sentences[at]} (line {model.first_line + at}, column {column})")
    }

    for warning in contradictions_in(text) {
      for line in warning.message.lines() {
        if line.cut_text("- Fact ").1 is some(citation) { expect citations.has(citation) }
      }
    }
  }
}

// A part of a printed checklist. Its conditions are on one line each, from `start` on.
data Part { formula: Formula, start: Int }

fn conditions_of(formula: Formula) -> List<Formula> {
  if formula is :all(parts) | :any(parts) | :at_least(_, parts) {
    parts.flat_map(conditions_of)
  } else {
    [formula]
  }
}

fn is_out_of_range(world: World, formula: Formula) -> Bool {
  :compares(fact, _, _, value) = formula else return false
  :number(range) = world.facts[fact] else panic("f{fact} isn't a number")
  (range.from is some(from) and value < model.value_of(from))
    or (range.to is some(to) and value > model.value_of(to))
}

// Finds the outermost "at least" groups and out-of-range conditions that nobody fails, by trying
// everyone.
fn parts_nobody_fails(world: World, part: Part) -> List<Part> {
  if (part.formula is :any(_) | :at_least(_, _) or is_out_of_range(world, part.formula))
      and world.everyone.all(person => part.formula.admits(person)) {
    return [part]
  }

  var found = List<Part>(), start = part.start
  if part.formula is :all(inner) | :any(inner) | :at_least(_, inner) {
    for formula in inner {
      found.append(parts_nobody_fails(world, Part { formula, start }))
      start += conditions_of(formula).size
    }
  }

  found
}

fn expected_loopholes(world: World) -> List<Part> {
  printed = unjoined.checklists(world.file())
  formula = model.read_back(printed.lines()[2..])
  parts_nobody_fails(world, Part { formula, start: model.first_line })
}

test "just the outermost parts that nobody fails are reported, last and in order" (seed: u64) {
  for world in model.worlds(seed) {
    found = warnings_in(world.file())
    last = found[found.count(warning => not is_of_loophole(warning))..]
    groups = expected_loopholes(world)
    expect last.size == groups.size
    for at, group in groups {
      column = model.name_start(world.file().lines()[group.start - 1]) + 1
      count = conditions_of(group.formula).size
      expect last[at].place == Place { line: group.start, column }
      extent = if count == 1 { "condition at" } else { "group of {count} conditions from" }
      expect last[at].message.lines()[1]
        == "  Nobody can fail the {extent} line {group.start}, column {column}."
    }
  }
}

// Whether anyone fails the group if only the conditions on these lines can be ticked.
fn can_be_failed(world: World, group: Part, lines: [Int]) -> Bool {
  failing = Formula.negated(group.formula)
  required = lines.map(line => line - group.start + model.first_line)
  world.everyone.any(person => not failing.lines_used(person, required).is_empty())
}

test "a group's clash has the opposites of just the conditions that let everyone in" (seed: u64) {
  for world in model.worlds(seed) {
    found = warnings_in(world.file()).filter(is_of_loophole)
    for at, group in expected_loopholes(world) {
      own = conditions_of(group.formula)
      clashes = clashes_in(found[at])
      expect not clashes.is_empty()
      for clash in clashes {
        expect not world.everyone.any(person => clash.formula.admits(person))
        expect not can_be_failed(world, group, clash.lines)
        for index, shown in conditions_of(clash.formula) {
          line = clash.lines[index]
          expect can_be_failed(world, group, clash.lines.filter(other => other != line))

          original = own[line - group.start]
          expect world.everyone.all(person => shown.admits(person) != original.admits(person))
        }
      }
    }
  }
}

test "the worlds reach awards with several groups that nobody fails" {
  drawn = model.worlds_of_first_seeds(10)
  expect drawn.any(world => {
    expected_loopholes(world).count(part => part.formula is :any(_) | :at_least(_, _)) > 1
  })
}

test "the worlds reach each way for everybody to meet a condition that's out of range" {
  drawn = model.worlds_of_first_seeds(30)
  parts = drawn.flat_map(expected_loopholes)
  symbol = each("<", "<=", "!=", ">=", ">")
  expect parts.any(part => part.formula is :compares(_, written, _, _) and written == symbol)
}

test "the worlds reach counted groups in each kind of warning" {
  drawn = model.worlds_of_first_seeds(30)
  messages = drawn.flat_map(world => warnings_in(world.file())).map(warning => warning.message)
  start = each("nobody can qualify", "one way to qualify", "a requirement of")
  expect messages.any(message => message.starts_with(start) and message.contains("At least 2 of"))
}
