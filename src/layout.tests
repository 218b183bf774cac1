import ./formula { Test }

const a: Formula = :test(Test { option: 0, value: 1 })
const b: Formula = :test(Test { option: 1, value: 1 })
const c: Formula = :test(Test { option: 2, value: 1 })

// The lines' texts are "1", "2" and so on.
fn steps_for(
  conditions: [Formula],
  has_else_if: Bool = true,
  has_otherwise: Bool = true,
) -> List<Step> {
  space = Space.new([2, 2, 2])
  lines = List.filled_by(conditions.size, i => Line { condition: conditions[i], text: "{i + 1}" })
  lay_out(space, space.everything(), lines, Branching { has_else_if, has_otherwise })
}

test "a line for every configuration has no guard" {
  expect steps_for([:any_of([a, a.negated()])]) == [:line("1")]
}

test "an impossible line is dropped, and its neighbors are joined" {
  expect steps_for([a, :all_of([b, b.negated()]), a]) == [:open(a), :line("1"), :line("3"), :close]
}

test "a guard is closed before a line that it doesn't cover" {
  expect steps_for([a, b]) == [:open(a), :line("1"), :close, :open(b), :line("2"), :close]
}

const three_ways: List<Formula> = [
  a,
  :all_of([a.negated(), b]),
  :all_of([a.negated(), b.negated()]),
]

test "exclusive neighbors make a chain" {
  expect steps_for(three_ways)
    == [:open(a), :line("1"), :else_if(b), :line("2"), :otherwise, :line("3"), :close]
}

test "a chain that leaves a configuration out has no otherwise" {
  expect steps_for(three_ways[..2]) == [:open(a), :line("1"), :else_if(b), :line("2"), :close]
}

test "a chain never goes back to a branch that it has left" {
  expect steps_for([a, a.negated(), a])
    == [:open(a), :line("1"), :otherwise, :line("2"), :close, :open(a), :line("3"), :close]
}

test "with no else_if, the rest of a chain goes inside an otherwise" {
  expect steps_for(three_ways, has_else_if: false) == [
    :open(a),
    :line("1"),
    :otherwise,
    :open(b),
    :line("2"),
    :otherwise,
    :line("3"),
    :close,
    :close,
  ]
}

test "with no otherwise, the last branch starts a new chain, since its guard would always be true" {
  expect steps_for([a, a.negated()], has_otherwise: false)
    == [:open(a), :line("1"), :close, :open(a.negated()), :line("2"), :close]
}

test "neighbors are nested in the guard that they have in common" {
  expect steps_for([:all_of([b, a]), :all_of([a, c])])
    == [:open(a), :open(b), :line("1"), :close, :open(c), :line("2"), :close, :close]
}

test "a common guard is found even if it's compound, or isn't written as a factor" {
  either: Formula = :any_of([a, b])
  expect steps_for([:any_of([:all_of([a, c]), :all_of([b, c])]), :all_of([c.negated(), either])])
    == [:open(either), :open(c), :line("1"), :otherwise, :line("2"), :close, :close]
}

test "a line is nested in the guard of a later one that covers it" {
  either: Formula = :any_of([a, b])
  expect steps_for([a, either]) == [:open(either), :open(a), :line("1"), :close, :line("2"), :close]
}

test "a guard that nobody shares isn't split" {
  both: Formula = :all_of([a, b])
  expect steps_for([both, c]) == [:open(both), :line("1"), :close, :open(c), :line("2"), :close]
}

test "lines that share the opposite of a guard are nested in its otherwise" {
  expect steps_for([a, :all_of([a.negated(), b]), :all_of([a.negated(), c])]) == [
    :open(a),
    :line("1"),
    :otherwise,
    :open(b),
    :line("2"),
    :close,
    :open(c),
    :line("3"),
    :close,
    :close,
  ]
}

const first: Formula = :all_of([a, b])
const second: Formula = :all_of([a, b.negated(), c])

test "a chain with a fallback isn't split for the sake of a common guard" {
  fallback: Formula = :all_of([first.negated(), second.negated()])
  expect steps_for([first, second, fallback]) == [
    :open(first),
    :line("1"),
    :else_if(:all_of([a, c])),
    :line("2"),
    :otherwise,
    :line("3"),
    :close,
  ]
}

test "a common guard is kept if it leaves the chain whole" {
  expect steps_for([first, :all_of([a, b.negated()]), a.negated()]) == [
    :open(a),
    :open(b),
    :line("1"),
    :otherwise,
    :line("2"),
    :close,
    :otherwise,
    :line("3"),
    :close,
  ]
}
