import ./formula { Test }

// Three flags, and a choice of three systems.
const a: Formula = :test(Test { option: 0, value: 1 })
const b: Formula = :test(Test { option: 1, value: 1 })
const c: Formula = :test(Test { option: 2, value: 1 })
const linux: Formula = :test(Test { option: 3, value: 0 })
const mac: Formula = :test(Test { option: 3, value: 1 })
const windows: Formula = :test(Test { option: 3, value: 2 })

fn simplified(formula: Formula, given: Formula = :all_of([])) -> Formula {
  space = Space.new([2, 2, 2, 3])
  simplify(space, formula, space.select(given, space.everything()))
}

test "a formula that can't fail or can't hold becomes a constant" {
  expect simplified(:any_of([linux, mac, windows])) == :all_of([])
  expect simplified(:all_of([linux, mac])) == :any_of([])
}

test "a test that the others settle is left out" {
  expect simplified(:all_of([a, a])) == a
  expect simplified(:any_of([a, :all_of([a, b])])) == a
  expect simplified(:any_of([a, :all_of([a.negated(), b])])) == :any_of([a, b])
  expect simplified(:all_of([mac, windows.negated()])) == mac
}

test "a test that's settled by what's given is left out" {
  expect simplified(:all_of([a, b]), given: a) == b
  expect simplified(:all_of([a, b]), given: :any_of([a.negated(), b])) == a
}

test "a formula that's already short keeps its order" {
  formula: Formula = :all_of([c, :any_of([mac, a])])
  expect simplified(formula) == formula
}
