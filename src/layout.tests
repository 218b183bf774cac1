import ./formula { Test }

const a: Formula = :test(Test { option: 0, value: 1 })
const b: Formula = :test(Test { option: 1, value: 1 })

// The lines' texts are "1", "2" and so on.
fn steps_for(conditions: [Formula]) -> List<Step> {
  space = Space.new([2, 2])
  lines = List.filled_by(conditions.size, i => Line { condition: conditions[i], text: "{i + 1}" })
  lay_out(space, space.everything(), lines)
}

test "a line for every configuration has no guard" {
  expect steps_for([:any_of([a, a.negated()])]) == [:line("1")]
}

test "an impossible line is dropped, and its neighbors are joined" {
  expect steps_for([a, :all_of([b, b.negated()]), a]) == [:open(a), :line("1"), :line("3"), :close]
}

test "a guard is closed before a line that it doesn't cover" {
  expect steps_for([a, b]) == [:open(a), :line("1"), :close, :open(b), :line("2"), :close]
}
