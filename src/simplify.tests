import ./formula { Test }

// Three flags, and a choice of three systems.
const a: Formula = :test(Test { option: 0, value: 1 })
const b: Formula = :test(Test { option: 1, value: 1 })
const c: Formula = :test(Test { option: 2, value: 1 })
const linux: Formula = :test(Test { option: 3, value: 0 })
const mac: Formula = :test(Test { option: 3, value: 1 })
const windows: Formula = :test(Test { option: 3, value: 2 })

fn simplified(formula: Formula, given: Formula = :all_of([])) -> Formula {
  space = Space.new([2, 2, 2, 3])
  simplify(space, formula, space.select(given, space.everything()))
}

test "a formula that can't fail or can't hold becomes a constant" {
  expect simplified(:any_of([linux, mac, windows])) == :all_of([])
  expect simplified(:all_of([linux, mac])) == :any_of([])
}

test "a test that the others settle is left out" {
  expect simplified(:all_of([a, a])) == a
  expect simplified(:any_of([a, :all_of([a, b])])) == a
  expect simplified(:any_of([a, :all_of([a.negated(), b])])) == :any_of([a, b])
  expect simplified(:all_of([mac, windows.negated()])) == mac
}

test "a test that's settled by what's given is left out" {
  expect simplified(:all_of([a, b]), given: a) == b
  expect simplified(:all_of([a, b]), given: :any_of([a.negated(), b])) == a
}

test "a formula that's already short keeps its order" {
  formula: Formula = :all_of([c, :any_of([mac, a])])
  expect simplified(formula) == formula
}

test "most of a choice's values become the one that's left" {
  expect simplified(:any_of([linux, mac])) == windows.negated()
  expect simplified(:all_of([linux.negated(), mac.negated()])) == windows
  expect simplified(:all_of([a, :any_of([linux, mac])])) == :all_of([a, windows.negated()])
}

test "a test that every alternative has is written once" {
  expect simplified(:any_of([:all_of([a, b]), :all_of([c, a])])) == :all_of([a, :any_of([b, c])])
  expect simplified(:all_of([:any_of([a, b]), :any_of([c, a])])) == :any_of([a, :all_of([b, c])])
}

test "a flag can stand for the formula that it's tied to" {
  both: Formula = :all_of([a, b])
  tie: Formula = :any_of([:all_of([c, both]), :all_of([c.negated(), both.negated()])])
  expect simplified(both, given: tie) == c
}

test "a formula is shortened again if one round leaves a test that could go" {
  formula: Formula = :any_of([
    :all_of([a, b]),
    :all_of([linux.negated(), :any_of([a.negated(), c.negated()])]),
    :all_of([a, linux, c.negated()]),
  ])

  // A and (B or not C), or neither A nor Linux.
  expect simplified(formula).test_count() == 5
}
