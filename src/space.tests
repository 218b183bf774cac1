// With options of 3 and 2 values, a configuration's number is first + 3 * second.
fn selected(formula: Formula) -> List<Size> {
  space = Space.new([3, 2])
  space.select(formula, space.everything()).list()
}

fn has(option: Size, value: Size) -> Formula { :test(Test { option, value }) }

test "a formula selects the configurations in which it holds" {
  expect selected(has(0, 1)) == [1, 4]
  expect selected(has(1, 1)) == [3, 4, 5]
  expect selected(:all_of([has(0, 1), has(1, 1)])) == [4]
  expect selected(:any_of([has(0, 1), has(1, 1)])) == [1, 3, 4, 5]
  expect selected(:all_of([])) == [0, 1, 2, 3, 4, 5]
  expect selected(:any_of([])).is_empty()
}

test "a negated formula selects the others" {
  space = Space.new([3, 2])
  formula: Formula = :any_of([has(0, 0), :all_of([has(0, 1), has(1, 1)])])
  expect selected(formula.negated()) == [1, 2, 5]
  expect space.reject(formula, space.everything()).list() == [1, 2, 5]
}

test "a formula can hold throughout a set, and not everywhere" {
  space = Space.new([3, 2])
  expect space.holds_throughout(has(1, 1), BitSet.of([3, 5]))
  expect not space.holds_throughout(has(1, 1), space.everything())
}

test "with no options there's one configuration" { expect Space.new([]).everything().list() == [0] }
