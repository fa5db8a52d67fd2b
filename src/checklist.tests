import ./rules { Place, Test }

fn asks(fact: Size, test: Test) -> Condition {
  Condition { fact, test, place: Place { line: 1, column: 1 } }
}

fn is_yes(fact: Size) -> Rule { :condition(asks(fact, :yes)) }
fn check(fact: Size, test: Test) -> Item { :check(asks(fact, test)) }

test "a negated group swaps all with any, and turns each condition around" {
  expect of(:negated(:all([is_yes(0), is_yes(1)]))) == :any([check(0, :no), check(1, :no)])
  expect of(:negated(:any([is_yes(0), is_yes(1)]))) == :all([check(0, :no), check(1, :no)])
}

test "two negations cancel" { expect of(:negated(:negated(is_yes(0)))) == check(0, :yes) }

test "groups of the same kind are merged, and others stay nested" {
  neither = Rule.negated(:any([is_yes(1), is_yes(2)]))
  expect of(:all([is_yes(0), neither])) == :all([check(0, :yes), check(1, :no), check(2, :no)])
  expect of(:any([is_yes(0), neither]))
    == :any([check(0, :yes), :all([check(1, :no), check(2, :no)])])
}

test "a negated counted group needs enough of the opposites" {
  expect of(:negated(:at_least(2, List.filled_by(4, fact => is_yes(fact)))))
    == :at_least(3, List.filled_by(4, fact => check(fact, :no)))
}

test "a counted group that needs one part or all of them is an ordinary group" {
  parts: List<Rule> = [is_yes(1), is_yes(2)]
  items = List.filled_by(3, fact => check(fact, :yes))
  expect of(:any([is_yes(0), :at_least(1, parts)])) == :any(items)
  expect of(:all([is_yes(0), :at_least(2, parts)])) == :all(items)
  expect of(:at_least(1, [is_yes(0), :any(parts)])) == :any(items)
  expect of(:at_least(2, [is_yes(0), :all(parts)])) == :all(items)
  expect of(:at_least(1, [is_yes(0)])) == check(0, :yes)
}

test "nothing is merged into any other counted group" {
  parts = List.filled_by(3, fact => is_yes(fact))
  items = List.filled_by(3, fact => check(fact, :yes))
  expect of(:at_least(2, [:all(parts), :any(parts), :at_least(2, parts)]))
    == :at_least(2, [:all(items), :any(items), :at_least(2, items)])
}
